import ./players { fishless, hasty, patient, play }

fn stars_for(plan: [(Int, Text)]) -> List<Star> {
  game = play(plan, is_attentive: true)
  Star.all.filter(star => is_won(star, game))
}

test "both careful ways of playing win every star" {
  expect stars_for(each(patient, fishless())).size == 3
}

test "an empty tank wins nothing, and nor does last-minute shopping" {
  expect stars_for([]).is_empty()
  expect stars_for([(37, "buy glimmerpip")]).is_empty()
  expect stars_for([(36, "buy glimmerpip")]) == [:no_losses, :balanced]
}

test "a wish that's granted too late doesn't count" {
  late = patient.filter(step => step.1 != "buy moonveil") + [(37, "buy moonveil")]
  expect stars_for(late) == [:no_losses, :balanced]
}

test "a scrub on the last day leaves live fish in a tank that can't keep them" {
  expect stars_for(patient + [(42, "scrub")]) == [:wish_list, :no_losses]
}

test "a death costs a star" { expect not stars_for(hasty).has(:no_losses) }
