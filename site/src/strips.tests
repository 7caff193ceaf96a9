import test_tabs { BrowserTab, css, open_tab, wait }
import ./page_helpers { open_shot, press_keys }

with test_tabs

// Checks that each number which shows is clear of its block's edges, and that none with plenty of
// room is left out. Returns those that show.
fn legible_numbers(tab: BrowserTab, strip: Str) -> List<Text> {
  var numbers = List<Text>()
  for position in 1..=tab.count(css("[aria-label='{strip}'] li")) {
    item = "[aria-label='{strip}'] li:nth-child({position})"
    block = tab.bounding_box(css(item))
    drawing = (tab.attribute(css(item), "title") else "").cut(',').0.replace("Drawing ", "")
    expect block.width > 1.0
    if not tab.is_visible(css("{item} span")) {
      expect block.width < 10.0 * F64(drawing.size) + 6.0
      continue
    }

    number = tab.bounding_box(css("{item} span"))
    expect number.x >= block.x + 1.0 and number.x + number.width <= block.x + block.width - 2.0
    expect tab.texts(css("{item} span")) == [drawing]
    numbers.push(drawing)
  }

  numbers
}

test "the whole example at 150% has a block for each drawing, and no numbers that touch" {
  set_time_limit(120s)
  tab = open_tab("/")
  tab.resize(each(1280, 390), 800)
  tab.focus("Exposure sheet")
  press_keys(tab, "ctrl+a r")
  tab.click("150%")
  wait(1s)
  for (layer, blocks) in [("Mouth", 18), ("Body", 20), ("Background", 18)] {
    for strip in ["{layer} before", "{layer} after"] {
      expect tab.count(css("[aria-label='{strip}'] li")) == blocks
      numbers = legible_numbers(tab, strip)
      if layer == "Body" { expect numbers.has("8") and numbers.size < blocks }
    }
  }
}

test "a longer number needs a wider block" {
  set_time_limit(120s)
  tab = open_shot(48, [])
  tab.resize(390, 800)
  tab.click("Cycle")
  tab.type("Drawings", "9 10 99 100")
  for (hold, expected) in [("1", ""), ("8", "9 10 99 100 9 10")] {
    tab.type("Frames each", hold)
    wait(1s)
    expect legible_numbers(tab, "The cycle").join(" ") == expected
  }

  // Which of these have room depends on the font.
  for hold in 2..=5 {
    tab.type("Frames each", "{hold}")
    wait(1s)
    _ = legible_numbers(tab, "The cycle")
  }
}
