import ./head { Head }
import ./reading
import ./sheet { Sheet }

fn example() -> Study {
  reading.study(Sheet.example()) else panic("the example reads")
}

fn with_only_light_limit() -> Study {
  Study { ..example(), limits: example().limits.filter(limit => limit is :light(_, _)) }
}

test "the figures are those at the step that's asked for, however sure the target has to be" {
  study = Study { ..with_only_light_limit(), sureness: each(:best_guess, :ninety_five) }
  expect Note.at(study, 36) == Note {
    setting: 438.0,
    turn: 1.0,
    average: 437.78125,
    lightest: LightestHead { number: 4, average: 432.9 },
  }
}

test "of two heads that run as light, the lower-numbered is named, wherever it's listed" {
  var study = example()
  study.heads[0] = Head { ..study.heads[3], number: each(1, 7) }
  expect Note.at(study, 32)?.lightest?.number == min(study.heads[0].number, 4)
}

test "a head is lighter by any amount, even one too small to show" {
  var study = example()
  study.heads.push(Head { number: 7, weights: [430.899, 431.899, 431.899, 431.899, 432.899] })
  expect Note.at(study, 28)?.lightest == LightestHead { number: 7, average: 428.899 }
}

test "one head isn't the lightest of anything" {
  var study = example()
  study.heads.truncate(1)
  expect Note.at(study, 28) is some(note) and note.lightest is none
}

test "there's no note with an unknown head, or with no heads" {
  var study = example()
  study.heads[3].weights.truncate(4)
  expect Note.at(study, 28) is none
  expect Note.at(Study { ..study, heads: [] }, 28) is none
}
