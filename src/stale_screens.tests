// A technician reads a stack off the page, walks to the pier, and records what he did much later.
// Whatever he does with the page meanwhile, it mustn't take that for a deed about another stack.
import test_tabs { BrowserTab, css }
import server/scenarios { TestClient, wait }
import ../share/stacks { Distance }
import ./main { play }
import ./sample_people { signed_in }
import ./sample_ranch { open_ranch, Owner, with_adapter }

with scenarios

type Job = start | take_over | fit | hand_back | decline | take_off
type Screen = queue | telescope | drawer

type Meanwhile =
  | she_picks(withdraws_first: Bool)
  | colleague_fits
  | he_records_another_job
  | he_opens(Screen)
  | he_reloads
  | he_loses_signal
  | quarter_hour

type Errands = List<Meanwhile> where it.size <= 6

test "a technician's deed is refused once if its stack has changed since he was shown it, and only then" (
  job: Job,
  first_screen: Screen,
  errands: Errands,
) with test_tabs {
  set_time_limit(5m)
  play(() => {
    (tom, ann, bo) = open_ranch(with_adapter)
    (fitting, pick) = (ann.fitted_for(10, tom), ann.pick_for(21))
    bench = tom.open_tab(address_of(first_screen, ann))
    for errand in errands {
      carry_out(errand, bench, tom, ann, bo)
      wait(20s)
    }

    // He starts the job on another device, or a colleague does, so this tab is none the wiser.
    if job is :take_over | :fit | :hand_back {
      starter = if job is :take_over { signed_in("admin") } else { copy tom }
      ann.start_job(starter)
      wait(20s)
    }

    before = ann.listing()
    has_changed = if job is :take_off { before.fitting != fitting } else { before.pick != pick }
    if bench.address() != "/" or job is :take_off { go_to(bench, :telescope, ann) }
    record(bench, job)
    expect (ann.listing() == before) == has_changed
    if has_changed {
      expect bench.has_text(css("body"), "has changed since")
      wait(2s)
      record(bench, job)
      expect ann.listing() != before
    }
  })
}

test "he's stopped, and can then go on, even if the browser's storage is full" with test_tabs {
  play(() => {
    (tom, ann, _) = open_ranch(with_adapter)
    bench = tom.open_tab("/")
    bench.set_storage_full(true)
    for distance in [Distance(10), Distance(21)] {
      _ = ann.pick_for(distance)
      wait(20s)
    }

    record(bench, :start)
    expect ann.listing().job_holder is none and bench.has_text(css("body"), "you were shown L1.")
    wait(2s)
    record(bench, :start)
    record(bench, :fit)
    expect ann.listing().fitting?.stack.tags() == "R2"
  })
}

test "a stack that he has only seen being fitted, above the finder, counts as shown"
    with test_tabs {
  play(() => {
    (tom, ann, _) = open_ranch(with_adapter)
    _ = ann.started_for(10, tom)
    bench = tom.open_tab(ann.finder_address(""))
    ann.hand_back(tom)
    _ = ann.pick_for(21)
    bench.click("To fit")
    record(bench, :start)
    expect ann.listing().job_holder is none and bench.has_text(css("body"), "you were shown L1.")
  })
}

test "a customer isn't stopped by her own change of mind" with test_tabs {
  play(() => {
    (_, ann, _) = open_ranch(with_adapter)
    _ = ann.pick_for(10)
    tab = ann.open_finder("21")
    tab.click("Pick R2")
    tab.click("Reserve and send")
    tab.click("Withdraw")
    tab.click("Withdraw it")
    expect ann.listing().pick is none
  })
}

fn carry_out(errand: Meanwhile, bench: BrowserTab, tom: TestClient, ann: Owner, bo: Owner) {
  match errand {
    :she_picks(withdraws_first) => {
      if withdraws_first {
        ann.withdraw()
        wait(20s)
      }

      pick_another(ann)
    }
    :colleague_fits => {
      ann.start_and_fit(tom)
      pick_another(ann)
    }
    :he_records_another_job => {
      pick = bo.pick_for(30)
      go_to(bench, :queue, ann)
      wait(20s)
      bench.click("Start the job on A-4")
      bench.click("Record fitting on A-4")
      bench.click("It's fitted")
      expect bo.listing().fitting?.stack == pick.stack
      bo.take_off(tom)
    }
    :he_opens(screen) => go_to(bench, screen, ann)
    :he_reloads => bench.reload()
    :he_loses_signal => {
      bench.set_network(:offline)
      wait(5m)
      bench.set_network(:ok)
      wait(1m)
    }
    :quarter_hour => wait(15m)
  }
}

// She picks one of two stacks, whichever isn't fitted.
fn pick_another(ann: Owner) {
  _ = ann.pick_for(if ann.listing().fitting?.stack.tags() == "L2" { Distance(31) } else { 11 })
}

fn address_of(screen: Screen, ann: Owner) -> Text {
  match screen {
    :queue => "/"
    :telescope => ann.address()
    :drawer => "/customers/{ann.id}"
  }
}

// He follows links, so the page isn't loaded again.
fn go_to(bench: BrowserTab, screen: Screen, ann: Owner) {
  if bench.address() == address_of(screen, ann) { return }
  bench.click("To fit")
  if screen is :telescope { bench.click("Esprit") }
  if screen is :drawer { bench.click("ann's drawer") }
}

fn record(bench: BrowserTab, job: Job) {
  match job {
    :start => bench.click("Start the job on B-12")
    :take_over => {
      bench.click("Take over the job on B-12")
      bench.click("Take it over")
    }
    :hand_back => {
      bench.click("Hand back the job on B-12")
      bench.click("They're off, and it's back on")
    }
    :fit => {
      bench.click("Record fitting on B-12")
      bench.click("It's fitted")
    }
    :decline => {
      if not bench.is_visible("Decline it") { bench.click("Decline the stack for B-12") }
      bench.type("Reason", "It has a burr.")
      bench.click("Decline it")
    }
    :take_off => {
      bench.click("Take off")
      bench.click("It's off")
    }
  }
}
