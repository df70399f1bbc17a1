# Two stages, priced on a day of Luz's choosing. If the market falls below 21,000 first,
# the price is fixed then.
contract esperanza
  grower Luz
  buyer Andes
  signed 2026-09-01
  payment within 10 days

  both {
    base: Luz fixes FNC plus 800 from 2026-10-01 by 2026-12-15
    until FNC below 21,000
  }
  and {
    first: Luz delivers 500 kg at base by 2026-10-31
      bonus 600 for score 84
      bonus 1,500 for score 87
    then second: Luz delivers 750 kg at base from 2026-11-01 by 2026-12-10
  }

# The buyer tastes a sample, and then picks the process.
contract mirador
  grower Efraín
  buyer Nórdica
  signed 2026-09-15
  payment within 30 days

  sample: Efraín delivers 5 kg at 30,000 by 2026-10-15
  then process: Nórdica chooses by 2026-11-25
    either washed { wet: Efraín delivers 400 kg at 27,000 by 2026-12-20 }
    or natural { dry: Efraín delivers 300 kg at 32,000 by 2027-01-20 }
    otherwise washed

# If the market passes 26,000, Rosa is released from the stages that she hasn't begun.
contract palmera
  grower Rosa
  buyer Andes
  signed 2026-09-20
  payment within 10 days

  {
    october: Rosa delivers 200 kg at 24,000 by 2026-10-31
    then december: Rosa delivers 600 kg at 24,000 from 2026-12-01 by 2026-12-31
  }
  until FNC above 26,000

# The scale never shows just the signed weight, so each stage may be 2 percent short or over.
contract loma
  grower Inés
  buyer Andes
  signed 2026-09-25
  payment within 30 days
  tolerance 2 percent

  first: Inés delivers 500 kg at 24,000 by 2026-10-31
  then second: Inés delivers 750 kg at 25,000 by 2026-11-15
    bonus 900 for score 86
  then third: Inés delivers 300 kg at 26,000 by 2026-12-20
