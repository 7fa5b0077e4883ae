// Where a ring or a shim has been.
import calls { Edit, Seen }
import server/scenarios { kill, move_clock, start, stored_rows, TestClient }
import ../share/rings { ranch }
import ../share/telescope_records { Nameplate }
import ./drawers
import ./history
import ./main { play }
import ./sample_ranch { open_ranch, with_shims }
import ./samples { esprit, spacer }
import ./telescopes

with scenarios

// The count of fittings, and then each line.
fn shown(client: TestClient, owner: Text?, number: Int) -> (Int, List<Text>) {
  found = client.send(Server.history.of_ring(owner, number)) else panic("it's listed")
  lines = found.lines.map(line => {
    (event, plate) = (line.event, line.nameplate)
    Text("{event.person} {event.deed.verb} {event.length} on {plate.name}, {plate.pier}")
  })

  (found.fittings, lines)
}

// The three lines of a stack that's fitted to Ann's telescope.
fn job(length: Str, pier: Str = "B-12") -> List<Text> {
  ["tom fitted", "tom started fitting", "ann picked"].map(it => "{it} {length} on Esprit, {pier}")
}

test "a fitting names the pieces that went on, and not those that came off" {
  play(() => {
    (tom, ann, _) = open_ranch(with_shims)
    expect shown(ann.client, none, 1) == (0, []) and shown(ann.client, ranch, 2) == (0, [])
    _ = ann.fitted_for(31.2, tom, 0)
    _ = ann.fitted_for(31.5, tom, 0)
    expect shown(ann.client, none, 1) == (2, job("31.50") + job("31.20"))
    expect shown(ann.client, ranch, 2) == (1, job("31.20"))
  })
}

test "a technician follows a loaner across telescopes, and a customer only on her own" {
  play(() => {
    (tom, ann, bo) = open_ranch(with_shims)
    ann.fitted_and_taken_off(31, tom)
    _ = bo.pick_for(40, 0)
    bo.withdraw()
    on_esprit = ["tom took off 31.00 on Esprit, B-12"] + job("31.00")
    on_redcat: List<Text> = ["bo withdrew 40.00 on RedCat, A-4", "bo picked 40.00 on RedCat, A-4"]
    expect shown(tom, ranch, 1) == (1, on_redcat + on_esprit)
    expect shown(tom, ann.id, 1) == (1, on_esprit)
    expect shown(tom, bo.id, 1) == (0, on_redcat)
    expect shown(ann.client, ranch, 1) == (1, on_esprit)
    expect shown(bo.client, ranch, 1) == (0, on_redcat)
  })
}

test "another customer's ring gets the same refusal as one that doesn't exist" {
  play(() => {
    (_, ann, bo) = open_ranch(with_shims)
    for (owner, number) in [(copy ann.id, 1), (copy ann.id, 9), (Text("nobody"), 1)] {
      expect bo.client.send(Server.history.of_ring(owner, number)) fails e and e.kind is :not_found
    }
  })
}

test "others' lines don't crowd a customer's own out of a loaner's history" {
  play(() => {
    (tom, ann, bo) = open_ranch(with_shims)
    ann.fitted_and_taken_off(31, tom)
    before = shown(ann.client, ranch, 1)
    for _ in 0..6 { bo.fitted_and_taken_off(40, tom) }
    expect shown(ann.client, ranch, 1) == before and before.1.size == 4
    (count, lines) = shown(tom, ranch, 1)
    expect count == 7 and lines.size == 20 and lines.all(it => it.ends_with("RedCat, A-4"))
  })
}

test "L10 isn't L1" {
  play(() => {
    (tom, ann, _) = open_ranch(with_shims)
    for _ in 0..6 { _ = tom.send(Server.drawers.add(ranch, spacer(100))) }
    expect tom.send(Server.drawers.add(ranch, spacer(7))).label() == "L10"
    _ = ann.pick_for(28, 0)
    expect shown(tom, ranch, 10) == (0, ["ann picked 28.00 on Esprit, B-12"])
    expect shown(tom, ranch, 1) == (0, [])
  })
}

test "there are 20 lines at most, but every fitting counts" {
  play(() => {
    (tom, ann, _) = open_ranch(with_shims)
    for turn in 0..8 {
      _ = ann.fitted_for(if turn % 2 == 0 { 21.2 } else { 21.5 }, tom, 0)
    }

    all = List.filled(4, job("21.50") + job("21.20")).flat_map(it => it)
    expect shown(ann.client, none, 1) == (8, all[..20])
    expect all[19] == "tom started fitting 21.50 on Esprit, B-12"
    expect shown(ann.client, ranch, 2) == (4, List.filled(4, job("21.20")).flat_map(it => it))
  })
}

test "lines stay as they were written, show the present pier, and go with their telescope" {
  play(() => {
    (tom, ann, _) = open_ranch(with_shims)
    ann.fitted_and_taken_off(21, tom)
    _ = tom.send(Server.drawers.correct(ann.id, 1, Edit.of(spacer(21), spacer(21.1))))
    moved = Nameplate { ..esprit, pier: "C-1" }
    _ = tom.send(Server.telescopes.correct(ann.telescope, Edit.of(esprit, moved)))
    kill()
    start([])
    expect shown(ann.client, none, 1)
      == (1, ["tom took off 21.00 on Esprit, C-1"] + job("21.00", "C-1"))
    tom.send(Server.telescopes.remove(ann.telescope, Seen.of(moved)))
    expect shown(ann.client, none, 1) == (0, [])
  })
}

test "lines go by their times, even if the clock has been set back" {
  play(() => {
    (tom, ann, _) = open_ranch(with_shims)
    _ = ann.pick_for(21, 0)
    move_clock(-1h)
    _ = ann.pick_for(31, 0)
    expect shown(tom, ann.id, 1).1
      == ["ann picked 21.00 on Esprit, B-12", "ann picked 31.00 on Esprit, B-12"]
  })
}

test "looking changes nothing" {
  play(() => {
    (tom, ann, _) = open_ranch(with_shims)
    _ = ann.fitted_for(31.2, tom, 0)
    tables = ["names", "rings", "last_numbers", "telescopes", "events"]
    saved = tables.map(it => stored_rows(it))
    for client in [copy tom, copy ann.client] {
      for number in 1..=4 {
        for owner in [copy ann.id, ranch] { _ = client.send(Server.history.of_ring(owner, number)) }
      }
    }

    expect tables.map(it => stored_rows(it)) == saved
  })
}
