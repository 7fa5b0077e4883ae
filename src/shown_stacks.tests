// Which stacks count as shown, so that a tab warns when they've changed.
import calls { Seen }
import test_tabs { BrowserTab, css }
import server/scenarios { TestClient, wait }
import ./fittings
import ./main { play }
import ./sample_people { technician_named }
import ./sample_ranch { open_ranch, Owner, two_spacers }

with scenarios, test_tabs

fn warns_of_l1(tab: BrowserTab) -> Bool {
  tab.has_text(css("body"), "The stack has changed since you were shown L1")
}

fn take_off(bench: BrowserTab) {
  bench.click("Take off")
  bench.click("It's off")
}

test "a stack whose fitting he recorded in the queue counts as shown" {
  play(() => {
    (tom, ann, _) = open_ranch(two_spacers)
    uma = technician_named("uma")
    _ = ann.pick_for(10)
    bench = tom.open_tab("/")
    for button in ["Start the job on B-12", "Record fitting on B-12", "It's fitted", "Customers"] {
      bench.click(button)
    }

    second = ann.fitted_for(21, uma)
    bench.click("ann")
    bench.click("Esprit")
    take_off(bench)
    expect ann.listing().fitting == second and warns_of_l1(bench)
    wait(3s)
    take_off(bench)
    expect ann.listing().fitting is none
  })
}

test "a stack that the finder marked as waiting counts as shown" {
  play(() => {
    (tom, ann, _) = open_ranch(two_spacers)
    bench = tom.open_tab(ann.finder_address("10", "0"))
    _ = ann.pick_for(10)
    wait(20s)
    expect bench.is_visible("Waiting to be fitted")

    _ = ann.pick_for(21)
    bench.click("To fit")
    bench.click("Start the job on B-12")
    expect ann.listing().job_holder is none and warns_of_l1(bench)
  })
}

// ## Every screen, and every deed of his own

type Screen = home | telescope | drawer | loaners | finder_for_l1 | finder_for_others | pick_dialog
type Stage = waiting | being_fitted | fitted | fitted_with_next_begun

fn open_screen(screen: Screen, viewer: TestClient, ann: Owner) -> BrowserTab {
  tab = viewer.open_tab(match screen {
    :home => "/"
    :telescope => ann.address()
    :drawer => "/customers/{ann.id}"
    :loaners => "/loaners"
    :finder_for_l1 => ann.finder_address("10")
    :finder_for_others | :pick_dialog => ann.finder_address("21")
  })

  if screen is :pick_dialog { tab.click("Pick R1") }
  tab
}

// This goes by the screen's own words.
fn draws_l1(tab: BrowserTab, is_fitted: Bool) -> Bool {
  phrases: List<Text> = if is_fitted {
    ["fitted now", "fitted by", "l1 is fitted", "l1, which is on the telescope"]
  } else {
    ["waiting to be fitted", "1 stack is waiting", "is fitting l1"]
  }

  phrases.any(phrase => tab.screen().lower_ascii().contains(phrase))
}

// Uma ends any job, and R1 takes L1's place.
fn replace_l1(is_fitted: Bool, ann: Owner, uma: TestClient) {
  seen = Seen.of(ann.listing().pick)
  if ann.listing().job_holder is some(holder) {
    if holder.name != "uma" {
      uma.send(Server.fittings.take_over(ann.telescope, seen, holder.id))
    }

    ann.hand_back(uma)
  }

  if is_fitted { _ = ann.fitted_for(21, uma) } else { _ = ann.pick_for(21) }
}

test "a tab warns of a changed stack exactly if one of its screens drew it as waiting or fitted" {
  set_time_limit(5m)
  (screen, stage, is_hers) = (each(Screen.all), each(Stage.all), each(false, true))
  is_fitted = stage is :fitted | :fitted_with_next_begun
  if is_hers and (is_fitted or screen is :drawer) { return }
  if screen is :pick_dialog and not (is_hers and stage is :waiting) { return }
  play(() => {
    (tom, ann, _) = open_ranch(two_spacers)
    uma = technician_named("uma")
    match stage {
      :waiting => _ = ann.pick_for(10)
      :being_fitted => _ = ann.started_for(10, uma)
      :fitted | :fitted_with_next_begun => _ = ann.fitted_for(10, uma)
    }

    if stage is :fitted_with_next_begun { _ = ann.started_for(31, uma) }
    tab = open_screen(screen, if is_hers { ann.client } else { tom }, ann)
    was_drawn = draws_l1(tab, is_fitted)
    replace_l1(is_fitted, ann, uma)

    before = ann.listing()
    tab.visit(ann.address())
    if is_fitted {
      take_off(tab)
    } else if is_hers {
      tab.click("Withdraw")
      tab.click("Withdraw it")
    } else {
      tab.click("Start the job on B-12")
    }

    expect warns_of_l1(tab) == was_drawn and (ann.listing() == before) == was_drawn
  })
}

type Deed = start | take_over | hand_back | fit

test "a stack that he leaves waiting or fitted counts as shown, even if it's gone before the reply" {
  set_time_limit(3m)
  (deed, screen, is_reply_lost) = (each(Deed.all), each(Screen.home, :telescope), each(false, true))
  play(() => {
    (tom, ann, _) = open_ranch(two_spacers)
    uma = technician_named("uma")
    _ = if deed is :start {
      ann.pick_for(10)
    } else {
      ann.started_for(10, if deed is :take_over { uma } else { tom })
    }

    bench = open_screen(screen, tom, ann)
    if is_reply_lost { bench.set_network(:lost_reply(1)) }
    buttons: List<Text> = match deed {
      :start => ["Start the job on B-12"]
      :take_over => ["Take over the job on B-12", "Take it over"]
      :hand_back => ["Hand back the job on B-12", "They're off"]
      :fit => ["Record fitting on B-12", "It's fitted"]
    }

    for button in buttons { bench.click(button) }
    replace_l1(deed is :fit, ann, uma)
    wait(20s)

    before = ann.listing()
    bench.visit(ann.address())
    if deed is :fit { take_off(bench) } else { bench.click("Start the job on B-12") }
    expect ann.listing() == before and warns_of_l1(bench)
  })
}
