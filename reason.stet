// The steps of the reasoning behind an answer, as data and in words.
import time { Date }

pub data Reason { date: Date, finding: Finding }

pub type Finding =
  | selected(trigger: Text, edition: Text)
  | triggered_early(trigger: Text)
  | first_edition(edition: Text)
  | triggered_again(trigger: Text)
  | took_effect(edition: Text)
  | grandfathered(edition: Text)

pub Reason is Shown {
  fn text(self) -> Text { "{@date}: {in_words(@finding)}" }
}

fn in_words(finding: Finding) -> Text {
  match finding {
    :selected(trigger, edition) => "{trigger} selects {edition}, the edition in force"
    :triggered_early(trigger) => "{trigger} comes before any edition is in force"
    :first_edition(edition) => "{edition} takes effect, and applies as the first edition"
    :triggered_again(trigger) => "{trigger} happens again, but only the first selects an edition"
    :took_effect(edition) => "{edition} takes effect"
    :grandfathered(edition) => "the case is grandfathered on {edition}"
  }
}
