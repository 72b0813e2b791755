// README.md's warning and advice on people who join or leave a rotation.
import oncall { Layer, Name, Names, Team, report }
import ../src/helpers { describe, example, example_with_flo, late_march, span, wall_time, weekly }
import ./report_helpers { pay_slips }

test "adding someone to a layer deals its past turns again" {
  var joined = example_with_flo()
  joined.schedule.layers[1].people.push("Flo")

  slips = pay_slips(report(joined, late_march))
  expect slips.has("Cy 0.00") and slips.has("Flo 264.00")
}

test "someone joins or leaves by a new layer, and the past stays as it was" {
  (line, turns) =
    each(("Bo Cy Flo Ann", "Bo/Cy Cy/Flo Flo/Ann"), ("Bo Ann", "Bo/Ann Ann/Bo Bo/Ann"))
  people = Names.of(line.words().filter_map(name => Name.of(name))) else panic("it names someone")
  handover = wall_time("2027-04-05 09:00")
  var changed = example_with_flo()
  changed.schedule.layers[1].ends = handover
  changed.schedule.layers.push(Layer { ..weekly(people), starts: handover })

  (found, usual) = (report(changed, late_march), report(Team.from_json(example), late_march))
  expect found.timeline == usual.timeline
  expect pay_slips(found) == pay_slips(usual) + ["Flo 0.00"]

  tuesdays = ["06", "13", "20"].flat_map(
    day => report(changed, span("2027-04-{day} 00:00", "2027-04-{day} 23:59")).timeline
  )
  expect tuesdays.map(shift => describe(shift.cover)).join(" ") == turns
}
