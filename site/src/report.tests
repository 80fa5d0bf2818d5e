expect describe_brood(nest.Nest(30).chicks) == "4 chicks, 40 insects from flying."
expect describe_brood([Chick { seat: 2, meals: 39 }]) == "1 chick, 1 insect from flying."
expect describe_brood([]) == "New eggs are about to hatch."
