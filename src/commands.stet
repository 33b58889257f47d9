// What each command does, from a site to the text that it prints.
import ./findings { Coverage }
import ./reports { Readers, findings_of, report }
import ./search
import ./site { Site }
import ./trial { Trial }

pub fn rank(site: Site, top: Size, tries: Size, readers: Readers) -> Text {
  trial = Trial(site.country, site.model, site.fires)
  found = search.search(site.country, trial, tries)
  coverage: Coverage = if found.is_complete { :all(found.tried) } else { :part(found.tried) }
  findings =
    findings_of(trial.fire_count, found.no_clearing, found.ranked.first_items(top), coverage)
  report(findings, site.country, readers)
}
