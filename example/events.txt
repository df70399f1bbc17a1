2026-10-05 market FNC 23,400
2026-10-05 esperanza: Luz delivers 320 kg for first score 87.25
2026-10-12 mirador: Efraín delivers 5 kg for sample
2026-10-20 palmera: Rosa delivers 120.5 kg for october
2026-10-28 esperanza: Luz delivers 180 kg for first score 83
2026-10-29 palmera: Andes pays 2,892,000
2026-11-03 market FNC 25,100
2026-11-03 esperanza: Andes fixes base
2026-11-12 market FNC 26,300
2026-11-12 esperanza: Luz fixes base
2026-11-16 market FNC 27,000
2026-11-16 esperanza: Luz fixes base
2026-11-18 esperanza: Andes pays 9,152,000

# Tickets from the scale at loma. One lot is too heavy for second, and is entered again for two stages.
2026-10-28 loma: Inés delivers 495.5 kg for first
2026-10-30 loma: Inés delivers 4 kg for first
2026-11-10 loma: Inés delivers 1,000 kg for second score 86
2026-11-10 loma: Inés delivers 1,000 kg for second then third score 86
2026-11-17 loma: Andes closes third
2026-11-19 loma: Inés and Andes close third

# Rain holds up two harvests. The first day that mirador asks for would leave no time to deliver wet.
2026-11-19 esperanza: Luz and Andes extend second to 2026-12-22
2026-11-19 mirador: Efraín and Nórdica extend process to 2026-12-20
2026-11-20 mirador: Nórdica and Efraín extend process to 2026-12-05
