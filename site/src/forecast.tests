// What the page shows of where a previewed call would lead.
import test_tabs { css, open_tab, wait }
import ./speaker { Silence, Speaker }
import ./test_helpers/onlooker { marked, standing }
import ./test_helpers/screens { open_either_way }

with test_tabs, Speaker = Silence {}

test "markers show where a call leads after its pull, and not whoever the pull puts back" {
  tab = open_tab("/?dance=2")
  expect tab.count(css(".marker")) == 0
  tab.hover("Call B")
  expect marked(tab, :yard) == "- - - Ada - - Barnaby - - -"
  expect tab.texts(css(".forecast")) == ["Then 0 of 1 side by side."]

  tab.press("b")
  wait(200ms)
  expect tab.count(css(".marker")) == 0 and tab.count(css(".forecast span")) == 0
  wait(2s)
  expect standing(tab, :yard) == ". Ned . Ada . . Barnaby . . ."
  expect marked(tab, :yard) == "Barnaby - Ada - - - - - - -"
  expect tab.texts(css(".forecast")) == ["Then 1 of 1 side by side."]
}

test "on a phone, each guest ends up where their marker was" {
  set_time_limit(60s)
  tab = open_tab("/?dance=24")
  tab.resize(390, 800)
  tab.focus("Call C")
  markers = marked(tab, :hall).words().list().map(name => Text(name))
  expect markers.filter(name => name != "-").sorted()
    == ["Goldie", "Ivy", "Kit", "Luna", "Rose", "Tom"]

  tab.press("c")
  wait(2s)
  for place, name in standing(tab, :hall).words().list() {
    expect markers[place] == "-" or markers[place] == name
  }
}

test "Show me's previews have markers too" {
  tab = open_tab("/?dance=2")
  tab.click("Show me")
  expect marked(tab, :yard) == "- - - Ada - - Barnaby - - -"
}

test "a marker is on the stage, and hides no face, emblem or letter" {
  set_time_limit(120s)

  // These are each floor's most crowded dance.
  (number, rings) =
    each((4, "AB"), (8, "ABC"), (12, "ABCD"), (16, "AB"), (20, "ABCD"), (24, "ABCD"))
  tab = open_either_way("/?dance={number}")
  tab.set_reduced_motion(true)
  tab.resize(390, 800)
  for round in 0..3 {
    for ring in rings.chars {
      tab.focus("Call {ring}")
      stage = tab.bounding_box(css(".stage"))
      kept_clear = tab.bounding_boxes(css(".guest .skin[r='15'], .guest .emblem, .hub text"))
      expect kept_clear.size > 10
      for marker in tab.bounding_boxes(css(".marker")) {
        expect not kept_clear.any(box => box.overlaps(marker))
        expect marker.width >= 17.0 and 0.0 <= marker.x <= stage.width - marker.width
      }
    }

    tab.press_in("Call {rings[round % 2..round % 2 + 1]}", "enter")
  }
}
