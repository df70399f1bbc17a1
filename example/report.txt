As of 2026-11-20

To do next
  by 2026-10-31  palmera: Rosa must deliver 79.5 kg for october (20 days overdue)
  by 2026-11-11  mirador: Nórdica must pay 150,000 COP for the 5 kg of 2026-10-12 (9 days overdue)
  by 2026-11-22  esperanza: Andes must pay 4,878,000 COP for the 180 kg of 2026-10-28
  by 2026-11-27  loma: Andes must pay 11,892,000 COP for the 495.5 kg of 2026-10-28
  by 2026-11-29  loma: Andes must pay 96,000 COP for the 4 kg of 2026-10-30
  by 2026-12-10  loma: Andes must pay 19,425,000 COP for the 750 kg of 2026-11-10
  by 2026-12-10  loma: Andes must pay 6,500,000 COP for the 250 kg of 2026-11-10
  by 2026-12-22  esperanza: Luz must deliver 750 kg for second

Open options
  by 2026-12-05  mirador: Nórdica may choose washed or natural for process, or else washed applies

Missed deadlines
  2026-10-31  palmera: Rosa missed the deadline for october, 79.5 kg short
  2026-11-11  mirador: Nórdica missed the deadline to pay for the 5 kg of 2026-10-12, 150,000 COP short

Set aside
  line 8: base belongs to Luz, not to Andes
  line 12: base is closed: on 2026-11-12, Luz fixed base
  line 18: only 765 kg more fits in second
  line 20: closing third needs both Inés and Andes
  line 25: process would hold up wet, which is due by 2026-12-20

Contract esperanza: Luz sells to Andes
  Coffee: 1,250 kg agreed = 500 kg delivered + 750 kg outstanding
  Money: 14,030,000 COP billed = 9,152,000 COP paid + 4,878,000 COP unpaid
  Price base: 27,100 COP/kg, from FNC 26,300 on 2026-11-12
  So far:
    2026-10-05  Luz delivered 320 kg for first at 27,100 + 1,500 bonus = 9,152,000 COP
    2026-10-28  Luz delivered 180 kg for first at 27,100 = 4,878,000 COP
    2026-10-28  Luz finished delivering first
    2026-11-12  Luz fixed base
    2026-11-18  Andes paid 9,152,000 COP
    2026-11-19  Luz and Andes extended second from 2026-12-10 to 2026-12-22
  Remainder:
    second: Luz delivers 750 kg at base from 2026-11-01 by 2026-12-22

Contract mirador: Efraín sells to Nórdica
  Coffee: 5 kg agreed = 5 kg delivered + 0 kg outstanding
  Money: 150,000 COP billed = 0 COP paid + 150,000 COP unpaid
  So far:
    2026-10-12  Efraín delivered 5 kg for sample at 30,000 = 150,000 COP
    2026-10-12  Efraín finished delivering sample
    2026-11-20  Efraín and Nórdica extended process from 2026-11-25 to 2026-12-05
  Remainder:
    process: Nórdica chooses by 2026-12-05
      either washed {
        wet: Efraín delivers 400 kg at 27,000 by 2026-12-20
      }
      or natural {
        dry: Efraín delivers 300 kg at 32,000 by 2027-01-20
      }
      otherwise washed

Contract palmera: Rosa sells to Andes
  Coffee: 200 kg agreed = 120.5 kg delivered + 79.5 kg outstanding
  Money: 2,892,000 COP billed = 2,892,000 COP paid + 0 COP unpaid
  So far:
    2026-10-20  Rosa delivered 120.5 kg for october at 24,000 = 2,892,000 COP
    2026-10-29  Andes paid 2,892,000 COP
    2026-10-31  Rosa missed the deadline for october, 79.5 kg short
    2026-11-12  december ended, as it ran only until FNC above 26,000 (600 kg called off)
  Remainder:
    october: Rosa delivers 79.5 kg at 24,000 by 2026-10-31

Contract loma: Inés sells to Andes
  Coffee: 1,499.5 kg agreed = 1,499.5 kg delivered + 0 kg outstanding
  Money: 37,913,000 COP billed = 0 COP paid + 37,913,000 COP unpaid
  Weight first: 499.5 kg delivered against 500 kg signed
  So far:
    2026-10-28  Inés delivered 495.5 kg for first at 24,000 = 11,892,000 COP
    2026-10-28  Inés finished delivering first
    2026-10-30  Inés delivered 4 kg for first at 24,000 = 96,000 COP
    2026-11-10  Inés delivered 750 kg for second at 25,000 + 900 bonus = 19,425,000 COP
    2026-11-10  Inés delivered 250 kg for third at 26,000 = 6,500,000 COP
    2026-11-10  Inés finished delivering second
    2026-11-19  Inés and Andes closed third (50 kg called off)
  Remainder:
    nothing
