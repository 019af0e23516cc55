import ../share/faults { Fault }
import ../share/ticks { not_sure }

fn by(apprentice_id: Str, ticks: [Place], planted: [Place] = []) -> Findings {
  Findings {
    id: "",
    number: 1,
    apprentice_id,
    signed_out: Moment.epoch(),
    handed_in: Moment.epoch(),
    ticks: not_sure(ticks),
    note: "",
    planted: planted.map(place => Fault { place, kind: :open_line }),
  }
}

test "it takes two different apprentices and the same place" {
  expect worn_places([]).is_empty()
  expect worn_places([by("ann", [4]), by("ann", [4])]).is_empty()
  expect worn_places([by("ann", [4]), by("bo", [5])]).is_empty()
  expect worn_places([by("ann", [12, 4]), by("ann", [4]), by("cy", []), by("bo", [4, 12])])
    == [4, 12]
}

test "each report goes by what was planted when it was made" {
  expect worn_places([by("ann", [4], [4]), by("bo", [4], [4])]).is_empty()
  expect worn_places([by("ann", [4], [4]), by("bo", [4])]).is_empty()
  expect worn_places([by("ann", [4]), by("bo", [4], [4]), by("cy", [4])]) == [4]
}
