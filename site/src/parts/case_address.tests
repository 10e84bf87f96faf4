// Figure 9's links, the address that follows its case, and the browser's history.
import random
import test_tabs { BrowserTab, css, open_blank_tab, open_tab, wait }
import ../helpers { cures_on, flip, open_still, pip_in, seek, switch, time_slider }
import ../own_jump_helpers {
  cap, choice, choose_try, copied_link, entries, messages, point_at_try, row, sure_from, totals,
  type_all,
}

with test_tabs

const real_gravity =
  "/#case?run=5&jump=6.3&gravity=9.8&distance=450&height=150&thickness=20&rate=30"
    + "&longest=120&cap=500&try=27&fixed_steps=off&sweeping=off&blending=off"

fn is_in_view(tab: BrowserTab) -> Bool { -1.0 <= tab.bounding_box(css("#own")).y < 100.0 }

fn copy_real_gravity(tab: BrowserTab) -> Text {
  type_all(tab, "5 6.3 9.8 450 150 20 30 120")
  expect totals(tab)[1..] == ["Lands in 26 of 28 tries", sure_from(23)]
  expect choice(tab) == "Try 27 of 28: Goes through the ledge"
  flip(tab, "#own", :sweeping)
  expect totals(tab)[1] == "Lands in 28 of 28 tries"
  for _ in 1..5 { tab.click("Next try") }

  copied_link(tab)
}

fn expect_unread(tab: BrowserTab) {
  expect tab.has_text(css("#own [role=alert]"), "That link couldn't be read") and is_in_view(tab)
  expect entries(tab) == "6 8.8 20 355 155 30 60 80 500" and tab.count(css("#own :checked")) == 0
  expect choice(tab) == "Try 37 of 37: Goes through the ledge"
}

test "a copied link opens at the figure, with the same numbers, switches and try" {
  set_time_limit(120s)
  address = copy_real_gravity(open_still())
  for (width, height) in [(1280, 860), (390, 800), (260, 443)] {
    tab = open_blank_tab()
    tab.resize(width, height)
    tab.visit(address)
    wait(200ms)
    expect is_in_view(tab) and entries(tab) == "5 6.3 9.8 450 150 20 30 120 500"
    expect cures_on(tab, "#own") == [:sweeping]
    expect choice(tab) == "Try 5 of 28: Lands on the ledge" and messages(tab) == []
    tab.close()
  }
}

test "a bad link says so and opens the first case, and a good one replaces it every time" {
  set_time_limit(120s)
  tab = open_still()
  address = copy_real_gravity(tab)
  tab.click("Next try")
  expect not tab.is_visible("Link copied")

  bad = address.replace("gravity=9.8", "gravity=0")
  tab.visit(bad)
  for each in [tab, open_tab(bad), open_tab("/#case?run=%")] { expect_unread(each) }

  for _ in 0..2 {
    tab.type("Gravity", "30")
    expect messages(tab) == [] and tab.is_focused("Gravity")
    tab.visit(address)
    expect messages(tab) == [] and entries(tab) == "5 6.3 9.8 450 150 20 30 120 500"
  }
}

test "a copied link carries the cap, and a bad cap makes a bad link" {
  set_time_limit(120s)
  tab = open_still()
  type_all(tab, "5 6.3 9.8 450 150 20 30 120 100")
  expect totals(tab)[1] == "Lands in 27 of 28 tries"
  expect choice(tab) == "Try 28 of 28: Goes through the ledge"
  choose_try(tab, 5)
  address = copied_link(tab)

  fresh = open_tab(address)
  expect entries(fresh) == "5 6.3 9.8 450 150 20 30 120 100" and messages(fresh) == []
  expect totals(fresh)[1] == "Lands in 27 of 28 tries" and choice(fresh).starts_with("Try 5 of")
  expect_unread(open_tab(address.replace("cap=100", "cap=19")))
}

test "a link from before the cap opens with one of 500 ms, whatever had been typed" {
  set_time_limit(120s)
  older = "/#case?run=5&jump=6.3&gravity=9.8&distance=450&height=150&thickness=20&rate=30"
    + "&longest=120&try=5&fixed_steps=off&sweeping=off&blending=off"
  used = open_still()
  used.type(cap, "50")
  used.visit(older)
  for tab in [used, open_tab(older)] {
    expect entries(tab) == "5 6.3 9.8 450 150 20 30 120 500" and messages(tab) == []
    expect totals(tab)[1] == "Lands in 26 of 28 tries" and choice(tab).starts_with("Try 5 of")
  }

  expect_unread(open_tab(older.replace("&gravity=9.8", "")))
}

test "a link's cap and blending reach the picture, and blending leaves the address with fixed steps" {
  tab = open_still()
  tab.visit(
    "/#case?run=6&jump=8.8&gravity=20&distance=355&height=155&thickness=30&rate=60&longest=250"
      + "&cap=150&try=1&fixed_steps=on&sweeping=off&blending=on"
  )
  expect totals(tab)[1] == "Lands in 38 of 38 tries" and choice(tab).starts_with("Try 1 of")
  expect tab.texts(css("#own .dropped")) == ["Drops 140.0 ms"]
  for (milliseconds, at) in [(245, (0, 0)), (250, (54, 69))] {
    seek(tab, "#own", milliseconds)
    expect pip_in(tab, "#own") == at
  }

  flip(tab, "#own", :fixed_steps)
  expect totals(tab)[1] == "Lands in 0 of 37 tries" and choice(tab).starts_with("Try 1 of")
  expect tab.texts(css("#own .dropped")) == ["Drops 100.0 ms"]
  expect tab.address().ends_with("cap=150&try=1&fixed_steps=off&sweeping=off&blending=off")
}

test "an address that isn't a link to a case is left alone" {
  tab = open_tab("/?utm_source=mail#rates")
  expect messages(tab) == [] and not is_in_view(tab)
}

test "the address is left alone until figure 9 is changed" {
  set_time_limit(120s)
  tab = open_still()
  for figure in ["rates", "stutter", "wall", "friction", "checkup", "books", "playground", "own"] {
    tab.press_in(time_slider("#{figure}"), "home")
  }

  for figure in ["checkup", "playground"] { flip(tab, "#{figure}", :sweeping) }

  // None of these chooses another try.
  tab.press_in(row, "end")
  choose_try(tab, 37)
  tab.finger_down(row, 5.0, 15.0)
  tab.cancel_touch()
  expect copied_link(tab) != "/" and tab.address() == "/"
  tab.type("Gravity", "")
  expect tab.address() == "/"

  for opened in [real_gravity.replace("&cap=500", ""), "/#case?run=0"] {
    tab.visit(opened)
    expect tab.address() == opened
  }
}

test "a switch that's flipped while an entry is refused reaches the address once that's mended" {
  tab = open_still()
  tab.type("Gravity", "")
  flip(tab, "#own", :sweeping)
  expect tab.address() == "/"
  tab.type("Gravity", "9,8")
  expect totals(tab)[1] == "Lands in 95 of 95 tries"
  expect tab.address().contains("&gravity=9.8&") and tab.address().contains("&sweeping=on&")
}

test "an entry that's typed again counts as a change, though the case is the same" {
  tab = open_still()
  tab.type("Gravity", "20.0")
  expect tab.address() == copied_link(tab)
}

test "the address waits for a first drag to be let go, and follows a later one as it goes" {
  tab = open_still()
  point_at_try(tab, 5)
  tab.pointer_down()
  expect tab.address() == "/"
  tab.pointer_up()
  expect tab.address().contains("&try=5&")
  point_at_try(tab, 9)
  tab.pointer_down()
  expect tab.address().contains("&try=9&")
}

test "the address follows each change, so a reload keeps it, and one Back leaves them all" {
  set_time_limit(120s)
  tab = open_tab("/?before")
  tab.visit(real_gravity)
  tab.type("Distance to the ledge", "400")
  flip(tab, "#own", :sweeping)
  choose_try(tab, 5)
  address = tab.address()
  expect address == copied_link(tab)

  tab.reload()
  expect entries(tab) == "5 6.3 9.8 400 150 20 30 120 500"
  expect tab.is_checked(switch("#own", :sweeping))
  expect totals(tab)[1] == "Lands in 28 of 28 tries" and choice(tab).starts_with("Try 5 of")
  tab.type("Gravity", "")
  expect tab.address() == address and tab.is_focused("Gravity")
  tab.back()
  expect tab.address() == "/?before"
}

test "a change neither scrolls the page nor takes the focus, and the address keeps its query" {
  tab = open_tab("/?utm_source=mail")
  tab.type("Distance to the ledge", "40")
  for (target, key) in [
    (css("#own-distance"), "0"),
    (switch("#own", :sweeping), "space"),
    (row, "end"),
  ] {
    tab.focus(target)
    before = (tab.address(), tab.bounding_box(css("#own")).y)
    tab.press(key)
    wait(1s)
    expect tab.is_focused(target) and tab.bounding_box(css("#own")).y == before.1
    expect tab.address() != before.0 and tab.address().starts_with("/?utm_source=mail#case?")
  }
}

test "the address catches up with more changes than a browser allows at once" {
  set_time_limit(120s)
  tab = open_still()
  tab.focus(row)
  for i in 0..220 {
    tab.press(if i % 2 == 0 { "left" } else { "right" })
  }

  tab.press("home")
  wait(1s)
  expect tab.address() == copied_link(tab)
}

test "Back from a link, good or bad, brings back the case that had been typed" {
  set_time_limit(120s)
  tab = open_still()
  tab.type("Longest frame", "250")
  for opened in [real_gravity.replace("gravity=9.8", "gravity=0"), real_gravity] {
    tab.visit(opened)
    if opened != real_gravity { expect_unread(tab) }
    tab.back()
    expect tab.value("Longest frame") == "250" and messages(tab) == []
    expect totals(tab)[1] == "Lands in 0 of 37 tries"
  }

  tab.forward()
  expect totals(tab)[1] == "Lands in 26 of 28 tries" and choice(tab).starts_with("Try 27 of")
}

// A place in the browser's history, and the link to the case that it should show.
data Visit { address: Text, case: Text }

fn change_at_random(tab: BrowserTab, edit rng: random.Rng) {
  has_results = tab.count(row) == 1
  match rng.below(6) {
    0 => tab.type("Gravity", if has_results { "" } else { "{10 + rng.below(20)}" })
    1 => flip(tab, "#own", if rng.below(2) == 0 { :fixed_steps } else { :sweeping })
    2 if has_results =>
      tab.press_in(row, if choice(tab).starts_with("Try 1 of") { "up" } else { "down" })
    3 if has_results => choose_try(tab, if choice(tab).starts_with("Try 2 of") { 3 } else { 2 })
    else => tab.type("Longest frame", "{40 + rng.below(200)}")
  }
}

test "after any changes, links, reloads, Backs and Forwards, each place has the case it was left with" {
  set_time_limit(240s)
  var rng = random.new(each(1, 2, 3))
  tab = open_still()
  first = copied_link(tab)
  var history: List<Visit> = [Visit { address: "/", case: first }], at = 0
  for step in 0..40 {
    match rng.below(10) {
      0 | 1 if at > 0 => {
        tab.back()
        at -= 1
      }
      2 | 3 if at + 1 < history.size => {
        tab.forward()
        at += 1
      }
      4 => tab.reload()
      5 | 6 => {
        good = real_gravity.replace("distance=450", "distance={400 + step}")
        visit = match rng.below(3) {
          0 => Visit { address: good, case: good }
          1 => Visit { address: "/#case?run={step}", case: first }
          else => Visit { address: "/#part-{step}", case: history[at].case }
        }

        tab.visit(visit.address)
        at += 1
        history.truncate(at)
        history.push(visit)
      }
      else => {
        change_at_random(tab, edit rng)
        if tab.count(row) == 1 {
          history[at] = Visit { address: copied_link(tab), case: copied_link(tab) }
        }
      }
    }

    expect tab.address() == history[at].address
    expect tab.value("Gravity") == "" or copied_link(tab) == history[at].case
  }
}
