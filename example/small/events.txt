2026-10-20 esperanza: Luz delivers 320 kg for first score 87
2026-11-03 market FNC 25,100
2026-11-03 esperanza: Andes fixes base
