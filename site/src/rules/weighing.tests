import ./head { Head }
import ./reading
import ./sheet { Sheet }

fn example_at_90() -> Study {
  reading.study(Sheet { ..Sheet.example(), sureness: :ninety }) else panic("the example reads")
}

test "of two heads that would help as much, the lower-numbered is named, wherever it's listed" {
  var study = example_at_90()
  study.limits.truncate(1)
  study.heads[0] = Head { ..study.heads[3], number: each(1, 7) }
  expect forecasts(study)?.one_head?.number == min(study.heads[0].number, 4)
}
