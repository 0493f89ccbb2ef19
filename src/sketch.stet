// A vine drawn in text, with a row for each joint of the main vine.
import ./joint { Joint }
import ./spot { crown }
import ./vine { Vine }

const legend = "o leaf   # rooted   * flower   @ fruit   x split   > growing tip   / cut"

fn symbol(joint: Joint) -> Char {
  if joint.fruit is some(fruit) {
    match fruit.fate {
      :sound => return if fruit.has_set() { '@' } else { '*' }
      :split(_) => return 'x'
      :removed => {}
    }
  }

  if joint.is_rooted { '#' } else { 'o' }
}

pub fn draw(vine: Vine) -> Text {
  var text = "          s1   s2   s3   s4"
  for joint in vine.joints() {
    is_cut = vine.cuts.has(joint.spot)
    if joint.spot.side > 0 {
      text.add(if is_cut { "- / " } else { "----" })
    } else {
      if joint.spot != crown {
        text.add(if is_cut { "\n     /" } else { "\n     |" })
      }

      text.add("\n" + "{joint.spot}".pad_end(5))
    }

    text.push_char(symbol(joint))
    if joint.has_tip { text.add(">") }
  }

  // A tip on the main vine takes the place of a dash, so that the columns line up.
  text.replace(">-", ">") + "\n\n{legend}\n"
}
