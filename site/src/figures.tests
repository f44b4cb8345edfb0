expect mills(0) == "0.000"
expect mills(10_050) == "10.050"
expect dollars(1_234_567) == "$1,234,567"
expect percent_of(1, 8) == 12.5
expect percent_of(0, 0) == 0.0
