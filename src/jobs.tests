// A technician starts a job before he goes to the pier, and then holds it.
import calls { Seen }
import tasks
import test_tabs { css }
import server/scenarios { anonymous, becomes_true, checkpoint, kill, start, TestClient, wait }
import ../share/telescope_records { Nameplate }
import ./drawers
import ./fittings
import ./main { play }
import ./people
import ./picks
import ./reset
import ./sample_people { mailed_code, signed_in, technician_named }
import ./sample_ranch { hosted, open_ranch, picking, two_spacers, with_shims }
import ./samples { esprit }

with scenarios

test "the queue and the telescope's screens say who is fitting a stack, and since when"
    with test_tabs {
  play(() => {
    (tom, ann, bo) = open_ranch(two_spacers)
    uma = technician_named("uma")
    _ = ann.pick_for(10)
    wait(30m)
    bench = tom.open_tab("/")
    expect bench.count(css(".job-status")) == 0
    bench.click("Start the job on B-12")
    expect bench.is_visible("0 stacks are waiting and 1 is being fitted, oldest first.")
    wait(1h)

    (telescope, finder) = (ann.address(), ann.finder_address("10"))
    for (person, drawer) in [(copy ann.client, Text("/")), (uma, "/customers/{ann.id}")] {
      tab = person.open_tab("/")
      for address in [Text("/"), drawer, copy telescope, copy finder] {
        tab.visit(address)
        expect tab.texts(css("p.status")) == ["tom is fitting L1, since Mar 1, 2027, 9:30 AM"]
        expect tab.is_visible("Being fitted") == address.starts_with(telescope)
      }
    }

    bench.visit(telescope)
    expect bench.texts(css(".history p"))
      == ["tom started fitting L1 (10.00 mm)", "ann picked L1 (10.00 mm)"]
    expect bo.client.open_tab("/loaners").texts(css("td .status")) == ["In use"]
  })
}

test "a stack can't be withdrawn or replaced while it's being fitted" with test_tabs {
  play(() => {
    (tom, ann, bo) = open_ranch(two_spacers)
    bos_pick = picking(bo.telescope, bo.stacks_for(10)[0])
    seen = Seen.of(some(ann.pick_for(10)))
    tab = ann.client.open_tab(ann.address())
    tab.click("Withdraw")
    ann.start_job(tom)
    tab.click("Withdraw it")
    expect tab.has_text(css(".job-status"), "tom is fitting L1")
    expect bo.client.send(bos_pick) fails e and e.message.starts_with("L1 is no longer free")
    expect tab.has_text(css("body"), "tom is already fitting")

    replacing = Server.picks.pick(ann.telescope, seen, ann.stacks_for(21)[0], "")
    expect ann.client.send(replacing) fails e and e.message.starts_with("tom is already fitting")
    expect bo.stacks_for(10).is_empty()
    expect bo.client.send(Server.drawers.loaners())[0].whereabouts == :in_use

    bench = tom.open_tab("/")
    bench.click("Record fitting on B-12")
    bench.click("It's fitted")
    expect tom.send(Server.drawers.loaners())[0].whereabouts == :fitted(esprit)
    expect ann.deeds() == ["picked by ann", "started by tom", "fitted by tom"]
  })
}

test "Withdraw and Pick are disabled while a job is held, with the reason in sight" with test_tabs {
  play(() => {
    (tom, ann, _) = open_ranch(two_spacers)
    _ = ann.pick_for(10)
    telescope = ann.client.open_tab(ann.address())
    finder = ann.client.open_tab(ann.finder_address("21"))
    finder.click("Pick R1")

    ann.start_job(tom)
    wait(20s)
    expect telescope.is_disabled("Withdraw")
    expect telescope.is_visible("You can't withdraw while tom is fitting a stack.")
    expect finder.is_disabled("Reserve and send")
    expect finder.is_visible("You can't pick this until tom has finished fitting.")
    finder.click("Cancel")
    expect finder.is_disabled("Pick R1")
    expect finder.is_visible("You can't pick while tom is fitting a stack.")

    ann.hand_back(tom)
    wait(20s)
    expect telescope.is_enabled("Withdraw") and finder.is_enabled("Pick R1")
    expect telescope.count(css(".held-reason")) == 0 and finder.count(css(".held-reason")) == 0
  })
}

test "a stack can't be fitted before its job is started, and can be withdrawn" with test_tabs {
  play(() => {
    (tom, ann, bo) = open_ranch(two_spacers)
    seen = Seen.of(some(ann.pick_for(10)))
    expect tom.send(Server.fittings.fit(ann.telescope, seen)) fails e
      and e.message == "You haven't started this job."
    expect tom.open_tab("/").texts(css("main button")) == ["Decline", "Start the job"]
    expect ann.client.send(Server.fittings.start(ann.telescope, seen)) fails e
      and e.kind is :forbidden

    ann.withdraw()
    expect bo.pick_for(10).stack.tags() == "L1"
    expect ann.deeds() == ["picked by ann", "withdrawn by ann"]
  })
}

test "only its holder can record, decline or hand back a job, even if a colleague has his name" {
  play(() => {
    (tom, ann, _) = open_ranch(two_spacers)
    uma = technician_named("uma")
    seen = Seen.of(some(ann.started_for(10, tom)))
    colleague = each(uma, signed_in("admin"), namesake_of_tom())
    expect colleague.send(Server.fittings.fit(ann.telescope, seen)) fails e
      and e.message.starts_with("tom holds this job")
    call = each(
      Server.fittings.decline(ann.telescope, seen, "No.", are_rings_off: true),
      Server.fittings.hand_back(ann.telescope, seen),
    )
    expect colleague.send(call) fails e and e.message.starts_with("tom holds this job")
  })
}

fn namesake_of_tom() -> TestClient {
  since = checkpoint()
  signed_in("admin").send(Server.people.invite("tom", "other@example.com", :technician))
  anonymous().send(Server.reset.set_password(mailed_code("other", since), "a-password"))
  signed_in("other")
}

test "a job never lapses, and a colleague takes it over" with test_tabs {
  play(() => {
    (tom, ann, _) = open_ranch(two_spacers)
    uma = technician_named("uma")
    seen = Seen.of(some(ann.started_for(10, tom)))
    (admin, toms_id) = (signed_in("admin"), ann.job_holder_id())
    admin.send(
      each(Server.people.set_disabled(toms_id, true), Server.people.set_role(toms_id, :customer))
    )
    kill()
    start([])
    wait(72h)
    expect ann.client.send(Server.picks.withdraw(ann.telescope, seen)) fails e
      and e.message.starts_with("tom is already fitting")
    expect tom.send(Server.fittings.fit(ann.telescope, seen)) fails e
      and e.kind is :signed_out | :forbidden

    bench = uma.open_tab("/")
    expect bench.texts(css("main button")) == ["Take over"]
    bench.click("Take over the job on B-12")
    expect bench.is_visible("Take this job over from tom?")
    bench.click("Take it over")
    expect bench.texts(css(".job-status")) == ["uma is fitting L1, since Mar 4, 2027, 9:00 AM"]
    bench.click("Record fitting on B-12")
    bench.click("It's fitted")
    expect ann.deeds() == ["picked by ann", "started by tom", "taken_over by uma", "fitted by uma"]
  })
}

test "a takeover is refused if the holder is no longer the one whom the question named"
    with test_tabs {
  play(() => {
    (tom, ann, _) = open_ranch(two_spacers)
    uma = technician_named("uma")
    seen = Seen.of(some(ann.started_for(10, tom)))
    bench = uma.open_tab("/")
    bench.click("Take over the job on B-12")
    namesake_of_tom().send(Server.fittings.take_over(ann.telescope, seen, ann.job_holder_id()))
    before = ann.listing()
    wait(20s)  // Her page catches up, behind the question.
    bench.click("Take it over")
    expect ann.listing() == before and bench.has_text(css("body"), "tom has taken this job since.")
  })
}

test "nobody takes over his own job, or one that has been handed back" {
  play(() => {
    (tom, ann, _) = open_ranch(two_spacers)
    uma = technician_named("uma")
    seen = Seen.of(some(ann.started_for(10, tom)))
    taking_over = Server.fittings.take_over(ann.telescope, seen, ann.job_holder_id())
    expect tom.send(taking_over) fails e and e.message == "You already hold this job."
    ann.hand_back(tom)
    expect uma.send(taking_over) fails e and e.message == "That job has been handed back since."
  })
}

test "a fitted stack can be taken off while a colleague holds the next one's job" {
  play(() => {
    (tom, ann, _) = open_ranch(two_spacers)
    uma = technician_named("uma")
    _ = ann.fitted_for(21, tom)
    pick = ann.started_for(31, tom)
    ann.take_off(uma)
    after = ann.listing()
    expect after.fitting is none and after.pick == pick and after.job_holder?.name == "tom"
  })
}

test "a technician who starts the job on her own telescope can't withdraw its stack"
    with test_tabs {
  play(() => {
    (tom, _, _) = open_ranch(with_shims)
    uma = hosted(tom, "uma", Nameplate { name: "EdgeHD", pier: "C-7" }, :technician)
    expect tom.open_tab("/customers").texts(css("td a")) == ["ann", "bo", "uma"]

    _ = uma.started_for(10, uma.client, 0)
    bench = uma.client.open_tab("/")
    expect bench.texts(css("main button")) == ["Withdraw", "Decline", "Hand back", "Record fitting"]
    expect bench.is_disabled("Withdraw")
    expect bench.is_visible("You can't withdraw while uma is fitting a stack.")
  })
}

test "an admin can start a job" {
  play(() => {
    (_, ann, _) = open_ranch(two_spacers)
    _ = ann.started_for(10, signed_in("admin"))
    expect ann.deeds() == ["picked by ann", "started by Admin"]
  })
}

test "a technician whose page is behind is told who has started the job" with test_tabs {
  play(() => {
    (tom, ann, _) = open_ranch(two_spacers)
    uma = technician_named("uma")
    _ = ann.pick_for(10)
    bench = uma.open_tab("/")
    bench.set_network(:late_request(5s))
    bench.click("Start the job on B-12")
    ann.start_job(tom)
    expect becomes_true(15s, () => bench.has_text(css("body"), "tom is already fitting"))
    wait(10s)  // Her late request arrives.
    expect ann.deeds() == ["picked by ann", "started by tom"]
  })
}
