Night of Thu 2027-07-01
  V1  Tern (101)    arrives
  V2  Petrel (102)  arrives

Night of Fri 2027-07-02
  V1  Tern (101)
  V2  Petrel (102)  last night
  P1  Skua (103)    arrives, lent by Ada Okafor

Night of Sat 2027-07-03
  V1  Tern (101)  last night
  V2  Skua (103)  MOVES from P1

Night of Sun 2027-07-04
  V2  Skua (103)  last night

Moves
  Sat 2027-07-03  Skua (103)  from P1 to V2

Not placed
  Puffin (104), arriving 2027-07-02 and departing 2027-07-04
    Earlier bookings need every open berth that it fits on the nights of 2027-07-02 through 2027-07-03.
  Albatross (105), arriving 2027-07-03 and departing 2027-07-04
    It only fits berths whose holders aren't away on the night of 2027-07-03.
  Leviathan (106), arriving 2027-07-03 and departing 2027-07-05
    It's too long for every berth: its length is 24, and the highest limit is 18.

Placed 3 of 6 bookings, with 1 move.
No plan for the placed bookings has fewer moves.
