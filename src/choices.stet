// The yarns that a knitter chooses for a pattern's colors, in a report or in starting a project.
import error
import server/db { Tx }
import ./access { Knitter }
import ./design { Design }
import ./matching { Selection }
import ./refusals { bad_field }
import ./stash
import ./yarn { Yarn }

// A query spells it as 12:main.
pub data Use { yarn_id: Int, color: Text }

pub Use is Shown {
  fn text(self) -> Text { "{@yarn_id}:{@color}" }
}

pub Use is FromText {
  misfit = "must be a yarn's id, a colon and a color"
  fn read(text: Str) -> Use? {
    (yarn_id, color) = text.cut(':')
    Use { yarn_id: try yarn_id.to_int(), color: try color }
  }
}

// Checks her choices against the pattern, which she sent in `field`. The other colors share the
// yarns in `only`.
pub fn select(design: Design, choices: [Use], only: [Int], field: Str) -> Selection {
  claim if succeeds { result.only == only }
  claim if succeeds {
    every choice in choices { result.chosen.get(choice.color) == choice.yarn_id }
  }

  var chosen = Map<Text, Int>()
  for choice in choices {
    if not design.colors.any(color => color.name == choice.color) {
      fail bad_field(field, "must spell each color as the pattern does")
    }

    if chosen.any((color, yarn_id) => color == choice.color or yarn_id == choice.yarn_id) {
      fail bad_field(field, "can't have a color or a yarn twice")
    }

    chosen[choice.color] = choice.yarn_id
  }

  Selection { chosen, only: copy only }
}

// Returns the chosen yarns and those that the other colors share. A chosen yarn has to be hers, and
// fit the gauge.
pub fn load_yarns(edit tx: Tx, me: Knitter, design: Design, selection: Selection) -> List<Yarn> {
  claim if succeeds { yarn.are_distinct(result) }

  chosen = selection.chosen.values()
  yarns = stash.load_stash(edit tx, me, selection.only, also: chosen)
  for own in yarns {
    if chosen.has(own.id) and not matching.check_gauge(design, own).fits {
      fail error.conflict("Yarn {own.id} doesn't fit the pattern's gauge.", code: "off_gauge")
    }
  }

  yarns
}
