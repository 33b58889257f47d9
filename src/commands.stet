// What each command does, from a site to the text that it prints.
import parallel
import ./findings { Coverage }
import ./lanes { Pack }
import ./picture
import ./plain
import ./plans { Plan }
import ./reports { Readers, findings_of, report }
import ./search
import ./site { Site }
import ./spread { Crossings }
import ./terrain { Terrain }
import ./trial { Trial }
import ./vectors { lane_count }

// The command line asks for something that the site doesn't have or doesn't allow.
pub data Refused { message: Text }

pub fn rank(site: Site, top: Size, tries: Size, readers: Readers) -> Text {
  var trial = Trial(site.country, site.model, site.fires)
  found = search.search(site.country, edit trial, tries, top)
  coverage: Coverage = if found.is_complete { :all(found.tried) } else { :part(found.tried) }
  findings = findings_of(trial.fire_count, found.no_clearing, found.ranked, coverage)
  report(findings, site.country, readers)
}

pub fn compare(site: Site, written_plans: [Text], readers: Readers) -> Text {
  plans = written_plans.map(written => named_plan(site, written))
  var trial = Trial(site.country, site.model, site.fires)
  no_clearing = trial.outcomes([Plan.no_clearing(site.country)])[0]
  var outcomes = trial.outcomes(plans)
  search.rank(edit outcomes)
  report(findings_of(trial.fire_count, no_clearing, outcomes, :chosen), site.country, readers)
}

// Fires count from 1, in the order of the `fire` lines and then as they were drawn.
pub fn map(site: Site, fire_number: Int, written_plan: Text?) -> Text {
  fire = site.fires.get(fire_number - 1)
    else fail Refused { message: "the last fire is number {site.fires.size}" }
  plan = optional_plan(site, written_plan)
  terrain = Terrain(site.model, site.country.land, plan.rates(), [fire.start])
  burn = Pack(site.model, [fire]).burn(terrain)
  picture.draw(plan, site.model, fire, burn.arrivals(0))
}

pub data Disagreement { fire_number: Int }

// Runs every fire through both versions. Tests can't run this machine's own vector code, but this
// can.
pub fn check(site: Site, written_plan: Text?) -> Text {
  rates = optional_plan(site, written_plan).rates()
  crossings = Crossings(site.model, site.country.land, rates)
  terrain = Terrain(site.model, site.country.land, rates, site.fires.map(fire => fire.start))
  burnt = parallel.filled_by(site.fires.size.ceil_div(lane_count), pack => {
    fires = site.fires[pack * lane_count..].first_items(lane_count)
    burn = Pack(site.model, fires).burn(terrain)
    var count = 0
    for lane, fire in fires {
      arrivals = plain.arrivals(site.model, crossings, fire)
      if burn.arrivals(lane) != arrivals {
        fail Disagreement { fire_number: pack * lane_count + lane + 1 }
      }

      count += arrivals.count(tick => tick is not none)
    }

    count
  })

  fires = site.fires.size.with_noun("fire", "fires")
  "The fast and plain versions agree on all {burnt.sum().with_commas()} arrival ticks of {fires}.\n"
}

fn optional_plan(site: Site, written: Text?) -> Plan {
  if written is some(names) { named_plan(site, names) } else { Plan.no_clearing(site.country) }
}

// Reads the names of patches, with plus signs between them.
fn named_plan(site: Site, written: Str) -> Plan {
  var plan = Plan.no_clearing(site.country)
  for name in written.split('+') {
    id = site.country.patches.find_where(patch => patch.name == name)
      else fail Refused { message: "no patch is named '{name}'" }
    plan = plan.adding(id) catch reason { fail Refused { message: "{name} {reason.message}" } }
  }

  plan
}
