// Tells how the weights narrow down one cake, from the tray that it was loaded on to its verdict.
import ../rules/ledger { Finding, Ledger }

pub data Trail { title: Text, clues: List<Clue> }

// One group that the cake has been in, and how its beans were counted.
pub data Clue { key size: Int, count: Text, source: Text, is_subtraction: Bool }

pub fn trail_of(book: Ledger, cake: Int) -> Trail {
  findings = book.findings.filter(found => found.cakes.has(cake))
  clues =
    List.filled_by(findings.size, k => clue_from(findings[k], findings[..k].last()?.beans else 0))
  Trail { title: title_for(cake, findings.last()), clues }
}

fn title_for(cake: Int, latest: Finding?) -> Text {
  found = latest else return "This tray hasn't been weighed yet"
  match found.verdict() {
    some(:lucky) => "Cake {(cake + 1).with_commas()} is lucky"
    some(:plain) => "Every cake on this tray is plain"
    none => "{found.cakes.size().with_commas()} suspects are left"
  }
}

fn clue_from(found: Finding, beans_in_parent: Int) -> Clue {
  size = found.cakes.size()
  Clue {
    size,
    count: "{found.beans.with_noun("bean", "beans")} in {size.with_commas()}",
    source: match found.evidence {
      :weighed(grams) => "weighed {grams.with_commas()} g"
      :subtracted => "{beans_in_parent} − {beans_in_parent - found.beans} in the other half"
    },
    is_subtraction: found.evidence is :subtracted,
  }
}
