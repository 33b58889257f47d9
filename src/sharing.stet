// The report for sharing. It's made from Findings alone, so keep the site and the country out of
// this module, and out of summary.stet.
import ./findings { Findings }
import ./summary { summary }

// Even a name can say where a place is, so shelters and patches go by their order in the file.
pub fn shelter_label(index: Size) -> Text { "shelter-{index + 1}" }
pub fn patch_label(index: Size) -> Text { "patch-{index + 1}" }

pub fn shared_report(findings: Findings) -> Text {
  "For sharing: this report has no names or locations.\n\n"
    + summary(findings, shelter_label, patch_label)
}
