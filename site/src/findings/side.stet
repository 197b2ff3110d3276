// The two drafts that Compare sets against each other.
import /src/findings { Comparison }
import ./draft_findings { DraftFindings }

pub data Side { number: Int, found: DraftFindings }

pub fn Side.earlier(both: Comparison) -> Side {
  Side { number: both.later_number - 1, found: DraftFindings(both.earlier) }
}

pub fn Side.later(both: Comparison) -> Side {
  Side { number: both.later_number, found: DraftFindings(both.later, beside: both.earlier) }
}
