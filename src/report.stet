// Puts the findings into sentences.
import printf
import ./study { Study }

// Names come from the input, so they mustn't be able to start a line or control the terminal.
fn quoted(name: Str) -> Text { "\"{printf.replace_control_chars(name)}\"" }

fn towns_in_words(count: Int) -> Text { count.with_noun("town", "towns") }

fn summary(study: Study) -> Text {
  worked = study.towns.count(town => town.worked)
  "The program worked in {worked.with_commas()} of {towns_in_words(study.towns.size)}, "
    + "going by the column {quoted(study.outcome)}.\n"
}

pub fn write(study: Study) -> Text { summary(study) }
