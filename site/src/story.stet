// Tells the current step in words, beside the chart.
import ./colors { Swatch }
import ./county { Area, County }
import ./cuts { Schedule }
import ./effects { Ripple, Tier, Trim }
import ./figures { dollars, mills }
import ./giving_story { GivingBack }
import ./navigation
import ./protection
import ./standing { Standing }

pub view Story(schedule: Schedule, step: Size) {
  <aside class="panel story" aria-label="This step">
    match schedule.step(step) {
      :requests => <Requests schedule={schedule}/>
      :cut(cut) => <Cut schedule={schedule} cut={cut}/>
      :giving_back => <GivingBack schedule={schedule}/>
    }
    <Outlook schedule={schedule} step={step}/>
  </aside>
}

view Requests(schedule: Schedule) {
  county = schedule.county

  <hgroup><p class="eyebrow">"Before any cuts"</p><h2>"Requests become rates"</h2></hgroup>
  <p>
    "Each district's request is divided by the value of all the areas that it covers, and rounded "
    "down to 0.001 mill. Where districts overlap, their rates stack up."
  </p>
  <ul class="ledger">
    for at in county.by_priority() {
      district = county.districts[at]
      <li>
        <div>
          <Swatch county={county} district={district}/>{district.name}
          <small>"{dollars(district.request)} ÷ {dollars(county.tax_base(district))}"</small>
        </div>
        <b>{mills(schedule.requested_rates()[at])}</b>
      </li>
    }
  </ul>
}

view Cut(schedule: Schedule, cut: Size) {
  live made = effects.of_cut(schedule, cut)

  <hgroup>
    <p class="eyebrow">"Cut {cut} of {schedule.cut_count()}"</p>
    <h2>"{@made.area.name} sheds {mills(@made.excess)} mills"</h2>
  </hgroup>
  <p>"No area was further over its cap. Its lowest priority gives first."</p>
  if not @made.tied.is_empty() {
    <p class="tie">
      "{listed(@made.tied)} tied with it. {@made.area.name} is cut first because it was entered first."
    </p>
  }
  for tier in @made.tiers { <TierTrims schedule={schedule} cut={cut} tier={tier}/> }
  if not @made.protected_tiers.is_empty() {
    <div class="note gives-way">
      <strong>"Nothing unprotected is left in {@made.area.name}. "</strong>
      "The cap always wins, so the cut goes on into protected rates, lowest priority first."
    </div>
  }
  for tier in @made.protected_tiers {
    if tier.had > 0 { <ProtectedTrims county={schedule.county} tier={tier}/> }
  }
  <h3>"Where else it lands"</h3>
  if @made.ripples.is_empty() {
    <p>"Nowhere. The districts that were trimmed cover no other area."</p>
  } else {
    <p>"A district charges one rate everywhere, so these totals fall too."</p>
    <ul class="ledger ripples">
      for ripple in @made.ripples key ripple.area.id { <RippleRow ripple={ripple}/> }
    </ul>
  }
}

fn listed(areas: [Area]) -> Text {
  last = areas.last() else return ""
  others = areas[..areas.size - 1].map(area => area.name)
  if others.is_empty() { last.name } else { "{others.join(", ")} and {last.name}" }
}

fn fate_of(tier: Tier) -> Text {
  if tier.had == 0 { return "has nothing left to give" }
  if tier.had == tier.protected { return "has nothing unprotected to give" }
  share_given(tier, tier.had - tier.protected, if tier.protected > 0 { "unprotected " } else { "" })
}

fn share_given(tier: Tier, at_stake: Int, kind: Str) -> Text {
  if tier.gave == at_stake { return "gives all of its {kind}{mills(at_stake)}" }
  manner = if tier.trims.size > 1 { ", in proportion" } else { "" }
  "gives {mills(tier.gave)} of its {kind}{mills(at_stake)}{manner}"
}

view TierTrims(schedule: Schedule, cut: Size, tier: Tier) {
  <div class="tier">
    <h3>"Priority {tier.priority} {fate_of(tier)}"</h3>
    <ul class="ledger">
      for trim in tier.trims key trim.district.id {
        <TrimRow county={schedule.county} trim={trim}>
          if protection.in_cut(schedule, trim.at, cut) == :held {
            <small class="protection success">"Its protection held at {mills(trim.after)}."</small>
          } else if trim.district.protected_rate > 0 {
            <small class="protection">
              "It's protected at {mills(trim.district.protected_rate)}."
            </small>
          }
        </TrimRow>
      }
    </ul>
  </div>
}

view ProtectedTrims(county: County, tier: Tier) {
  shown = Tier { ..tier, trims: tier.trims.filter(trim => trim.before > 0) }

  <div class="tier">
    <h3>"Priority {tier.priority} {share_given(shown, tier.had, "protected ")}"</h3>
    <ul class="ledger">
      for trim in shown.trims key trim.district.id {
        <TrimRow county={county} trim={trim}>
          if trim.after < trim.before {
            <small class="protection danger">"Its protection gave way."</small>
          }
        </TrimRow>
      }
    </ul>
  </div>
}

view TrimRow(county: County, trim: Trim, children: view()) {
  <li>
    <div>
      <Swatch county={county} district={trim.district}/>{trim.district.name}
      <small>"{mills(trim.before)} → {mills(trim.after)}"</small>
      children()
    </div>
    if trim.dollars > 0 { <b class="danger">"−{dollars(trim.dollars)}"</b> }
  </li>
}

view RippleRow(ripple: Ripple) {
  <li>
    <div>{ripple.area.name}</div>
    match ripple.outcome {
      :cleared => <span class="badge success">"No longer over"</span>
      :still_over => <Standing excess={ripple.excess}/>
      :was_within => <span class="badge">"Wasn't over"</span>
    }
    <b>"−{mills(ripple.fall)}"</b>
  </li>
}

view Outlook(schedule: Schedule, step: Size) {
  county = schedule.county
  rates = schedule.rates_at(step)
  next = schedule.step_after(step)

  <div class="note" class.is-good={next is not some(:cut(_))} role="status">
    if next is some(:cut(cut)) {
      area = schedule.cut_area(cut)
      over = county.areas.count(it => county.excess(it, rates) > 0)
      <strong>"{over.with_noun("area is", "areas are")} over the cap. "</strong>
      "{area.name} is next, at {mills(county.excess(area, rates))} over."
    } else {
      <strong>"Every area is at or below its cap. "</strong>
      if next is some(:giving_back) {
        "Giving back is next."
      } else {
        if county.rounds_rates { "The rates are then rounded for the tax bill. " }
        <button class="link" on.click={navigation.show(:results)}>"See the final rates"</button>
      }
    }
  </div>
}
