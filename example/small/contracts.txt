contract esperanza
  grower Luz
  buyer Andes
  signed 2026-09-01
  payment within 30 days

  both base: Luz fixes FNC plus 800 by 2026-12-15
  and {
    first: Luz delivers 500 kg at 24,000 by 2026-10-31
      bonus 600 for score 84
    then second: Luz delivers 750 kg at base by 2026-12-10
  }
