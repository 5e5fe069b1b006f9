// The words of a result that depend on how it ended. A path that stopped at a tie isn't a whole
// job, and each part of the screen has to say so.
import ../../share/tally { Tally }

pub data ResultWords {
  status: Text,         // above the heading
  heading: List<Text>,  // in parts, which are drawn with arrows between them
  total_caption: Text,
  sheet_title: Text,
  sheet_total_label: Text,
  next_round_prompt: Text,
}

pub fn words_for(tally: Tally) -> ResultWords {
  steps = tally.outcome.steps
  heading: List<Text> = if steps.is_empty() {
    ["Nothing was decided"]
  } else {
    steps.map(step => step.name())
  }

  if tally.outcome.tie is none {
    ResultWords {
      status: "The owners have decided",
      heading,
      total_caption: "Total, including GST",
      sheet_title: "The job",
      sheet_total_label: "Total",
      next_round_prompt: "Need to vote on new prices?",
    }
  } else {
    ResultWords {
      // With no papers, the first question that's asked is always tied.
      status: if tally.paper_count == 0 { "Nobody voted" } else { "The path stopped at a tie" },
      heading,
      total_caption: "Agreed so far, including GST",
      sheet_title: "Agreed so far",
      sheet_total_label: "Agreed so far",
      next_round_prompt: "Need to settle a tie, or vote on new prices?",
    }
  }
}
