import test_tabs { BrowserTab, css, open_tab }
import ./speaker { Silence, Speaker }
import ./test_helpers/onlooker { spot_of }
import ./test_helpers/player { dance_through }

with test_tabs, Speaker = Silence {}

// `dress` is the class that gives the color, and `emblem` is its outline.
data Outfit { dress: Text, emblem: Text }

const partners = [
  ("Ned", "Ada"), ("Tom", "Rose"), ("Kit", "Goldie"), ("Robin", "Ivy"), ("Jasper", "Luna"),
  ("Finn", "Pearl"),
]

fn on_floor(name: Str) -> Text { ".guest[data-name='{name}']" }

fn dress_of(tab: BrowserTab, selector: Str) -> Text {
  classes = tab.attribute(css(selector), "class") else ""
  classes.words().list().filter(class => class.starts_with("couple-")).join(" ")
}

fn outfit_of(tab: BrowserTab, wearer: Str) -> Outfit {
  emblem = css("{wearer} .emblem:last-child")
  expect tab.is_visible(emblem)
  Outfit { dress: dress_of(tab, "{wearer} .figure"), emblem: tab.attribute(emblem, "d") else "" }
}

test "partners dress alike and unlike anyone else, on the floor, on the card and in their ribbon" {
  set_time_limit(60s)
  tab = open_tab("/?dance=24")
  is_reunited = each(false, true)
  if is_reunited { dance_through(tab, "DCBADBC") }

  var taken = List<Outfit>()
  for at, (lead, follow) in partners {
    outfit = outfit_of(tab, on_floor(lead))
    expect outfit_of(tab, on_floor(follow)) == outfit and outfit.dress != ""
    expect taken.all(other => other.dress != outfit.dress and other.emblem != outfit.emblem)
    taken.push(outfit)

    pair = ".couples li:nth-child({at + 1})"
    expect tab.has_text(css(pair), "{lead} & {follow}")
    for side in ["left", "right"] { expect outfit_of(tab, "{pair} .{side}") == outfit }
    expect tab.count(css(".ribbon.{outfit.dress}")) == (if is_reunited { 1 } else { 0 })
  }
}

test "a marker has the color and emblem of whoever's coming, and their hat or bow" {
  tab = open_tab("/?dance=24")
  var seen = Set<Text>(), hats = Set<Text>(), bows = Set<Text>()
  for ring in ["A", "B", "C", "D"] {
    tab.hover("Call {ring}")
    for (lead, follow) in partners {
      for name in [lead, follow] {
        marker = ".marker[data-name='{name}']"
        if not tab.is_visible(css(marker)) { continue }
        seen.add(name)
        outfit = outfit_of(tab, on_floor(name))
        expect dress_of(tab, "{marker} .token") == outfit.dress
        expect tab.attribute(css("{marker} .emblem:last-child"), "d") == outfit.emblem
        edit worn = if name == lead { hats } else { bows }
        worn.add(tab.attribute(css("{marker} .clothes"), "d") else "")
      }
    }
  }

  expect seen.size == 12 and hats.size == 1 and bows.size == 1 and hats != bows
  expect tab.is_visible(css(".marker[data-name='Barnaby'] .barnaby"))
}

test "a couple's ribbon runs between the two of them" {
  set_time_limit(60s)
  tab = open_tab("/?dance=24")
  dance_through(tab, "DCBADBC")
  for (lead, follow) in partners {
    band = css(".ribbon.{outfit_of(tab, on_floor(lead)).dress} .band")
    [one, other] = [lead, follow].map(name => spot_of(tab, name)?.svg() else "")[..] else never
    expect ["M{one} L{other}", "M{other} L{one}"].has(tab.attribute(band, "d") else "")
  }
}

test "only Barnaby looks like Barnaby, and neither he nor a villager looks like anyone's partner" {
  tab = open_tab("/?dance=24")
  expect tab.is_visible(css("{on_floor("Barnaby")} .barnaby"))
  expect tab.count(css(".guest .barnaby")) == 1
  expect tab.count(css(".guest[data-name^='Villager'] .villager")) == 11
  expect tab.count(css(".guest .figure[class*='couple-']")) == 12
  expect tab.count(css(".barnaby .emblem, .villager .emblem")) == 0
}
