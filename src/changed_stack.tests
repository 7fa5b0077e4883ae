// The warning that a stack has changed. A technician reads a stack off the page, walks to the pier,
// and records what he did much later. Whatever he does with the page meanwhile, it mustn't take
// that for a deed about another stack.
import calls { Seen }
import test_tabs { BrowserTab, css, role }
import server/scenarios { becomes_true, TestClient, wait }
import ../share/stacks { Distance }
import ./fittings
import ./main { play }
import ./page_steps { listed_tags, type_reason }
import ./sample_people { signed_in, technician_named }
import ./sample_ranch { open_ranch, Owner, two_spacers, with_adapter, with_shims }

with scenarios, test_tabs

// Every action that has the warning, as it's done to Ann's telescope.
table Action   | button: Str                 | accept: Str {
  start        | "Start the job on B-12"     | ""
  take_over    | "Take over the job on B-12" | "Take it over"
  fit          | "Record fitting on B-12"    | "It's fitted"
  hand_back    | "Hand back the job on B-12" | "They're off"
  decline      | "Decline it"                | ""
  decline_held | "Decline it"                | "They're off"
  take_off     | "Take off"                  | "It's off"
  withdraw     | "Withdraw"                  | "Withdraw it"
  pick         | "Reserve and send"          | ""
}

// Gives the telescope a new stack, in the state that the action needs.
fn make_ready(action: Action, distance: Distance, ann: Owner, tom: TestClient, uma: TestClient) {
  holder = if action is :take_over { uma } else { tom }
  if ann.listing().job_holder is not none { ann.hand_back(holder) }

  match action {
    :start | :decline | :withdraw | :pick => _ = ann.pick_for(distance)
    :take_over | :fit | :hand_back | :decline_held => _ = ann.started_for(distance, holder)
    :take_off => _ = ann.fitted_for(distance, uma)
  }
}

// This does nothing if the action has no form, or if that's already open.
fn open_form(action: Action, tab: BrowserTab) {
  if tab.is_visible(css("dialog")) { return }
  if action is :pick { tab.click("Pick R1 + L1") }
  if action is :decline | :decline_held { type_reason(tab, "It has a burr.") }
}

// Presses the action's button, and accepts any question.
fn try_it(action: Action, tab: BrowserTab, by_keyboard: Bool = false) {
  press_button(action.button, tab, by_keyboard)
  if action.accept.is_empty() { return }
  if_fitted: Text = "{action.accept}, and it's back on"
  press_button(if tab.is_visible(if_fitted) { if_fitted } else { action.accept }, tab, by_keyboard)
}

fn press_button(label: Str, tab: BrowserTab, by_keyboard: Bool) {
  if by_keyboard { tab.press_in(label, "enter") } else { tab.click(label) }
}

// He does the whole of Bo's job, in the queue.
fn fit_redcat(bench: BrowserTab) {
  for button in ["Start the job on A-4", "Record fitting on A-4", "It's fitted"] {
    bench.click(button)
  }
}

fn warns_of_l1(tab: BrowserTab) -> Bool {
  tab.has_text(css("body"), "The stack has changed since you were shown L1.")
}

type Screen = home | telescope | drawer | loaners | finder_for_l1 | finder_for_others | pick_dialog

fn address_of(screen: Screen, ann: Owner) -> Text {
  match screen {
    :home => "/"
    :telescope => ann.address()
    :drawer => "/customers/{ann.id}"
    :loaners => "/loaners"
    :finder_for_l1 => ann.finder_address("10")
    :finder_for_others | :pick_dialog => ann.finder_address("21")
  }
}

// ## Who is stopped, and how often

test "a screen that's behind can't fit, decline or take off the wrong stack" {
  play(() => {
    (tom, ann, _) = open_ranch(with_adapter)
    first = Seen.of(some(ann.pick_for(10)))
    fit_first = Server.fittings.fit(ann.telescope, first)
    _ = ann.pick_for(11)
    expect tom.send(fit_first) fails e and e.message.contains("A different stack has been picked")
    expect tom.send(Server.fittings.decline(ann.telescope, first, "No.")) fails e
      and e.message.contains("A different stack has been picked")

    take_off = Server.fittings.take_off(ann.telescope, Seen.of(ann.fitted_for(21, tom)))
    expect tom.send(fit_first) fails e and e.message.contains("no longer waiting")
    latest = ann.fitted_for(31, tom)
    expect tom.send(take_off) fails e and e.message.contains("A different stack has been fitted")
    expect ann.listing().fitting == latest
  })
}

test "starting is refused once if the stack has changed since the tab showed it" {
  play(() => {
    (tom, ann, _) = open_ranch(two_spacers)
    first = ann.pick_for(10)
    bench = tom.open_tab("/")
    _ = ann.pick_for(21)
    expect tom.send(Server.fittings.start(ann.telescope, Seen.of(first))) fails e
      and e.message.contains("A different stack has been picked")

    expect becomes_true(15s, () => listed_tags(bench) == "R1")
    try_it(:start, bench)
    expect ann.listing().job_holder is none
    expect warns_of_l1(bench)
    wait(2s)
    try_it(:start, bench)
    expect bench.has_text(css(".job-status"), "tom is fitting R1")
  })
}

test "a technician is stopped if he records a stack in a tab that showed another" {
  play(() => {
    (tom, ann, _) = open_ranch(with_adapter)
    _ = ann.pick_for(10)
    bench = tom.open_tab(each("/", ann.address()))
    if each(false, true) { withdraw_until_gone(ann, bench) }
    _ = ann.started_for(21, tom)  // He starts this one on another device.
    expect becomes_true(15s, () => bench.is_visible("Record fitting on B-12"))
    bench.click("Record fitting on B-12")
    expect ann.listing().fitting is none and bench.is_visible("Is R2 on Esprit?")

    // He's refused once, even if he doesn't read the question.
    bench.click("It's fitted")
    expect ann.listing().fitting is none and warns_of_l1(bench)
    wait(2s)
    try_it(:fit, bench)
    expect ann.listing().fitting?.stack.tags() == "R2"
  })
}

fn withdraw_until_gone(owner: Owner, bench: BrowserTab) {
  owner.withdraw()
  expect becomes_true(15s, () => not bench.is_visible("Start the job on B-12"))
}

test "a technician is stopped if the pick changes while he's being asked about it" {
  play(() => {
    (tom, ann, _) = open_ranch(with_adapter)
    first = ann.started_for(10, tom)
    bench = tom.open_tab(each("/", ann.address()))
    bench.click("Record fitting on B-12")

    // He ends that job, and starts the next, on another device.
    tom.send(Server.fittings.decline(ann.telescope, Seen.of(first), "No.", are_rings_off: true))
    is_seen_to_go = each(false, true)
    if is_seen_to_go { wait(15s) }
    _ = ann.started_for(21, tom)
    expect becomes_true(15s, () => listed_tags(bench) == "R2")

    // The question goes away with a pick that the page sees go.
    if not is_seen_to_go { bench.click("It's fitted") }
    why = if is_seen_to_go { "changed before you could answer" } else { "A different stack" }
    expect ann.listing().fitting is none and bench.has_text(css("body"), why)
    expect not bench.is_visible("It's fitted")

    // He's refused just once, and a question that went away wasn't a try.
    wait(2s)
    try_it(:fit, bench)
    expect (ann.listing().fitting is none) == is_seen_to_go
  })
}

test "a technician is stopped at the second job of his round too" {
  play(() => {
    (tom, ann, bo) = open_ranch(with_adapter)
    (_, _) = (ann.pick_for(10), bo.pick_for(30))
    bench = tom.open_tab("/")
    _ = ann.pick_for(21)
    wait(15m)
    fit_redcat(bench)
    try_it(:start, bench)
    expect bo.listing().fitting?.stack.tags() == "R1"
    expect ann.listing().job_holder is none and warns_of_l1(bench)
  })
}

test "a technician is stopped if the pick changed while he was looking in her drawer" {
  play(() => {
    (tom, ann, _) = open_ranch(with_adapter)
    _ = ann.pick_for(10)
    bench = tom.open_tab("/")
    bench.click("ann's drawer")
    _ = ann.pick_for(21)
    bench.click("To fit")
    try_it(:start, bench)
    expect ann.listing().job_holder is none and warns_of_l1(bench)
  })
}

test "a technician is stopped if another stack was fitted before he recorded taking one off" {
  play(() => {
    (tom, ann, _) = open_ranch(with_adapter)
    _ = ann.fitted_for(10, tom)
    bench = tom.open_tab(ann.address())
    if each(false, true) {
      ann.take_off(tom)
      expect becomes_true(15s, () => bench.is_visible("No stack is fitted."))
    }

    second = ann.fitted_for(21, tom)
    expect becomes_true(15s, () => listed_tags(bench) == "R2")
    try_it(:take_off, bench)
    expect ann.listing().fitting == second and warns_of_l1(bench)
  })
}

test "a technician isn't stopped by another telescope's pick, or by one after he has fitted the last" {
  play(() => {
    (tom, ann, bo) = open_ranch(with_adapter)
    bench = tom.open_tab("/")
    for (distance, tag) in [(Distance(10), "L1"), (Distance(21), "R2")] {
      _ = ann.pick_for(distance)
      expect becomes_true(15s, () => bench.is_visible("Start the job on B-12"))
      wait(1s)
      _ = bo.pick_for(30)
      wait(20s)
      try_it(:start, bench)
      try_it(:fit, bench)
      expect ann.listing().fitting?.stack.tags() == tag
    }
  })
}

test "a customer isn't stopped by her own change of mind" {
  play(() => {
    (_, ann, _) = open_ranch(with_adapter)
    _ = ann.pick_for(10)
    tab = ann.open_finder("21")
    tab.click("Pick R2")
    tab.click("Reserve and send")
    try_it(:withdraw, tab)
    expect ann.listing().pick is none
  })
}

test "he's stopped, and can then go on, even if the browser's storage is full" {
  play(() => {
    (tom, ann, _) = open_ranch(with_adapter)
    bench = tom.open_tab("/")
    bench.set_storage_full(true)
    for distance in [Distance(10), Distance(21)] {
      _ = ann.pick_for(distance)
      wait(20s)
    }

    try_it(:start, bench)
    expect ann.listing().job_holder is none and warns_of_l1(bench)
    wait(2s)
    try_it(:start, bench)
    try_it(:fit, bench)
    expect ann.listing().fitting?.stack.tags() == "R2"
  })
}

// ## Whatever he does meanwhile

type StaffAction = Action where it is :start | :take_over | :fit | :hand_back | :decline | :take_off
type StaffScreen = Screen where it is :home | :telescope | :drawer

type Meanwhile =
  | she_picks(withdraws_first: Bool)
  | colleague_fits
  | he_records_another_job
  | he_opens(StaffScreen)
  | he_reloads
  | he_loses_signal
  | quarter_hour

type Errands = List<Meanwhile> where it.size <= 6

test "a technician's deed is refused once if its stack has changed since he was shown it, and only then" (
  job: StaffAction,
  first_screen: StaffScreen,
  errands: Errands,
) {
  set_time_limit(5m)
  play(() => {
    (tom, ann, bo) = open_ranch(with_adapter)
    (fitting, pick) = (ann.fitted_for(10, tom), ann.pick_for(21))
    bench = tom.open_tab(address_of(first_screen, ann))
    for errand in errands {
      carry_out(errand, bench, tom, ann, bo)
      wait(20s)
    }

    // He starts the job on another device, or a colleague does, so this tab is none the wiser.
    if job is :take_over | :fit | :hand_back {
      starter = if job is :take_over { signed_in("admin") } else { copy tom }
      ann.start_job(starter)
      wait(20s)
    }

    before = ann.listing()
    has_changed = if job is :take_off { before.fitting != fitting } else { before.pick != pick }
    if bench.address() != "/" or job is :take_off { go_to(bench, :telescope, ann) }
    open_form(job, bench)
    try_it(job, bench)
    expect (ann.listing() == before) == has_changed
    if has_changed {
      expect bench.has_text(css("body"), "has changed since")
      wait(2s)
      open_form(job, bench)
      try_it(job, bench)
      expect ann.listing() != before
    }
  })
}

fn carry_out(errand: Meanwhile, bench: BrowserTab, tom: TestClient, ann: Owner, bo: Owner) {
  match errand {
    :she_picks(withdraws_first) => {
      if withdraws_first {
        ann.withdraw()
        wait(20s)
      }

      pick_another(ann)
    }
    :colleague_fits => {
      ann.start_and_fit(tom)
      pick_another(ann)
    }
    :he_records_another_job => {
      pick = bo.pick_for(30)
      go_to(bench, :home, ann)
      wait(20s)
      fit_redcat(bench)
      expect bo.listing().fitting?.stack == pick.stack
      bo.take_off(tom)
    }
    :he_opens(screen) => go_to(bench, screen, ann)
    :he_reloads => bench.reload()
    :he_loses_signal => {
      bench.set_network(:offline)
      wait(5m)
      bench.set_network(:ok)
      wait(1m)
    }
    :quarter_hour => wait(15m)
  }
}

// She picks one of two stacks, whichever isn't fitted.
fn pick_another(ann: Owner) {
  _ = ann.pick_for(if ann.listing().fitting?.stack.tags() == "L2" { Distance(31) } else { 11 })
}

// He follows links, so the page isn't loaded again.
fn go_to(bench: BrowserTab, screen: StaffScreen, ann: Owner) {
  if bench.address() == address_of(screen, ann) { return }
  bench.click("To fit")
  if screen is :telescope { bench.click("Esprit") }
  if screen is :drawer { bench.click("ann's drawer") }
}

// ## Which stacks count as shown

test "a stack whose fitting he recorded in the queue counts as shown" {
  play(() => {
    (tom, ann, _) = open_ranch(two_spacers)
    uma = technician_named("uma")
    _ = ann.pick_for(10)
    bench = tom.open_tab("/")
    try_it(:start, bench)
    try_it(:fit, bench)
    bench.click("Customers")

    second = ann.fitted_for(21, uma)
    bench.click("ann")
    bench.click("Esprit")
    try_it(:take_off, bench)
    expect ann.listing().fitting == second and warns_of_l1(bench)
    wait(3s)
    try_it(:take_off, bench)
    expect ann.listing().fitting is none
  })
}

test "a stack that the finder marked as waiting counts as shown" {
  play(() => {
    (tom, ann, _) = open_ranch(two_spacers)
    bench = tom.open_tab(ann.finder_address("10", "0"))
    _ = ann.pick_for(10)
    wait(20s)
    expect bench.is_visible("Waiting to be fitted")

    _ = ann.pick_for(21)
    bench.click("To fit")
    try_it(:start, bench)
    expect ann.listing().job_holder is none and warns_of_l1(bench)
  })
}

test "a stack that he has only seen being fitted, above the finder, counts as shown" {
  play(() => {
    (tom, ann, _) = open_ranch(with_adapter)
    _ = ann.started_for(10, tom)
    bench = tom.open_tab(ann.finder_address(""))
    ann.hand_back(tom)
    _ = ann.pick_for(21)
    bench.click("To fit")
    try_it(:start, bench)
    expect ann.listing().job_holder is none and warns_of_l1(bench)
  })
}

type Stage = waiting | being_fitted | fitted | fitted_with_next_begun

// This goes by the screen's own words.
fn draws_l1(tab: BrowserTab, is_fitted: Bool) -> Bool {
  phrases: List<Text> = if is_fitted {
    ["fitted now", "fitted by", "l1 is fitted", "l1, which is on the telescope"]
  } else {
    ["waiting to be fitted", "1 stack is waiting", "is fitting l1"]
  }

  phrases.any(phrase => tab.screen().lower_ascii().contains(phrase))
}

// Uma ends any job, and R1 takes L1's place.
fn replace_l1(is_fitted: Bool, ann: Owner, uma: TestClient) {
  seen = Seen.of(ann.listing().pick)
  if ann.listing().job_holder is some(holder) {
    if holder.name != "uma" {
      uma.send(Server.fittings.take_over(ann.telescope, seen, holder.id))
    }

    ann.hand_back(uma)
  }

  if is_fitted { _ = ann.fitted_for(21, uma) } else { _ = ann.pick_for(21) }
}

test "a tab warns of a changed stack exactly if one of its screens drew it as waiting or fitted" {
  set_time_limit(5m)
  (screen, stage, is_hers) = (each(Screen.all), each(Stage.all), each(false, true))
  is_fitted = stage is :fitted | :fitted_with_next_begun
  if is_hers and (is_fitted or screen is :drawer) { return }
  if screen is :pick_dialog and not (is_hers and stage is :waiting) { return }
  play(() => {
    (tom, ann, _) = open_ranch(two_spacers)
    uma = technician_named("uma")
    match stage {
      :waiting => _ = ann.pick_for(10)
      :being_fitted => _ = ann.started_for(10, uma)
      :fitted | :fitted_with_next_begun => _ = ann.fitted_for(10, uma)
    }

    if stage is :fitted_with_next_begun { _ = ann.started_for(31, uma) }
    tab = (if is_hers { ann.client } else { tom }).open_tab(address_of(screen, ann))
    if screen is :pick_dialog { tab.click("Pick R1") }
    was_drawn = draws_l1(tab, is_fitted)
    replace_l1(is_fitted, ann, uma)

    before = ann.listing()
    tab.visit(ann.address())
    try_it(if is_fitted { :take_off } else if is_hers { :withdraw } else { :start }, tab)
    expect warns_of_l1(tab) == was_drawn and (ann.listing() == before) == was_drawn
  })
}

test "a stack that he leaves waiting or fitted counts as shown, even if it's gone before the reply" {
  set_time_limit(3m)
  deed = each(Action.start, :take_over, :hand_back, :fit)
  (screen, is_reply_lost) = (each(Screen.home, :telescope), each(false, true))
  play(() => {
    (tom, ann, _) = open_ranch(two_spacers)
    uma = technician_named("uma")
    make_ready(deed, 10, ann, tom, uma)
    bench = tom.open_tab(address_of(screen, ann))
    if is_reply_lost { bench.set_network(:lost_reply(1)) }
    try_it(deed, bench)
    replace_l1(deed is :fit, ann, uma)
    wait(20s)

    before = ann.listing()
    bench.visit(ann.address())
    try_it(if deed is :fit { :take_off } else { :start }, bench)
    expect ann.listing() == before and warns_of_l1(bench)
  })
}

// ## Two seconds to read it
// The second half of a double press comes before anyone could have read the first one's warning.

test "a double click or a double tap doesn't start a stack that has changed" {
  play(() => {
    (tom, ann, _) = open_ranch(two_spacers)
    _ = ann.pick_for(10)
    bench = tom.open_tab("/")
    _ = ann.pick_for(21)
    wait(20s)
    expect listed_tags(bench) == "R1"

    is_touched = each(false, true)
    for _ in 0..2 {
      if is_touched {
        bench.tap("Start the job on B-12")
      } else {
        bench.click("Start the job on B-12")
      }

      wait(250ms)
    }

    expect ann.listing().job_holder is none and ann.deeds() == ["picked by ann", "picked by ann"]
    expect warns_of_l1(bench)
    wait(3s)
    try_it(:start, bench)
    expect ann.listing().job_holder?.name == "tom" and not warns_of_l1(bench)
  })
}

test "pressing Enter twice doesn't decline a new stack for the old one's reason" {
  play(() => {
    (tom, ann, _) = open_ranch(two_spacers)
    _ = ann.pick_for(10)
    bench = tom.open_tab("/")
    type_reason(bench, "L1 is cross-threaded")
    _ = ann.pick_for(21)
    wait(20s)

    bench.press_in("Decline it", "enter")
    wait(250ms)
    bench.press("enter")
    expect ann.listing().pick?.stack.tags() == "R1" and warns_of_l1(bench)
  })
}

type Press = same_button | enter | decline_button | escape | link

test "for two seconds after the warning, no press does anything to the stack or clears the warning" {
  set_time_limit(5m)
  (action, press) = (each(Action.all), each(Press.all))
  if press is :decline_button and action is not :start | :fit | :hand_back { return }
  play(() => {
    (tom, ann, _) = open_ranch(two_spacers)
    uma = technician_named("uma")
    make_ready(action, 10, ann, tom, uma)
    address: Text = if action is :pick { ann.finder_address("31") } else { ann.address() }

    tab = (if action is :withdraw | :pick { ann.client } else { tom }).open_tab(address)
    open_form(action, tab)

    // If the stack changes while his call is on its way, it's the server that warns him.
    is_late = each(false, true)
    if is_late {
      tab.set_network(:late_request(3s))
      try_it(action, tab, by_keyboard: true)
    }

    make_ready(action, 21, ann, tom, uma)
    before = ann.listing()
    if is_late {
      // `becomes_true` doesn't look often enough to time the warning.
      for _ in 0..200 {
        if not tab.is_visible(role(:alert)) { wait(20ms) }
      }
    } else {
      wait(20s)
      try_it(action, tab, by_keyboard: true)
    }

    [alert] = tab.texts(role(:alert)) else panic("he's warned")
    (warning, warned_at) = (alert.strip_suffix(" Dismiss") else alert, Clock.now())
    expect action is :pick or warning.starts_with("A different stack") == is_late
    for delay in [250ms, 1s, 1.9s] {
      wait(warned_at + delay - Clock.now())
      match press {
        :same_button => tab.click(action.button)
        :enter => tab.press("enter")
        :decline_button => tab.click("Decline the stack for B-12")
        :escape => tab.press("escape")
        :link => {
          tab.press("escape")
          tab.click("Loaners")
        }
      }

      expect ann.listing() == before and not tab.is_visible(css("dialog.confirm"))
      expect times_shown(tab, warning) == 1
    }

    // Those presses don't put off the time when he can go ahead.
    wait(200ms)
    expect times_shown(tab, warning) == 1
    if press is :link { tab.back() }
    open_form(action, tab)
    try_it(action, tab, by_keyboard: true)
    expect ann.listing() != before and tab.texts(role(:alert)).is_empty()
  })
}

fn times_shown(tab: BrowserTab, text: Str) -> Int { tab.screen().split_text(text).size - 1 }

test "the two seconds don't hold up another stack, and a reload ends them" {
  play(() => {
    (tom, ann, bo) = open_ranch(with_shims)
    (_, _) = (bo.pick_for(30, 0), ann.pick_for(10, 0))
    bench = tom.open_tab("/")
    _ = ann.pick_for(21, 0)
    expect becomes_true(15s, () => bench.texts(css(".piece .tag")) == ["R1", "R1"])

    try_it(:start, bench)
    warned_at = Clock.now()
    expect warns_of_l1(bench)
    wait(500ms)
    bench.click("Start the job on A-4")
    expect bo.listing().job_holder?.name == "tom" and ann.listing().job_holder is none
    expect warns_of_l1(bench)

    bench.reload()
    try_it(:start, bench)
    expect ann.listing().job_holder?.name == "tom" and Clock.now() < warned_at + 2s
  })
}
