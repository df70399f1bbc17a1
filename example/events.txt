2026-10-05 market FNC 23,400
2026-10-05 esperanza: Luz delivers 320 kg for first score 87.25
2026-10-12 mirador: Efraín delivers 5 kg for sample
2026-10-20 palmera: Rosa delivers 120.5 kg for october
2026-10-28 esperanza: Luz delivers 180 kg for first score 83
2026-10-29 palmera: Andes pays 2,892,000
2026-11-03 market FNC 25,100
2026-11-03 esperanza: Andes fixes base
2026-11-12 market FNC 26,300
2026-11-12 esperanza: Luz fixes base
2026-11-16 market FNC 27,000
2026-11-16 esperanza: Luz fixes base
2026-11-18 esperanza: Andes pays 9,152,000
