expect describe_brood(Nest(30)) == "4 chicks, 40 insects from flying."

expect describe_brood(Nest { chicks: [nest.Chick { seat: 2, meals: 39 }] })
  == "1 chick, 1 insect from flying."

expect describe_brood(Nest { chicks: [] }) == "New eggs are about to hatch."
