200 brackets in their turn, at $14.50 each: Thu 14 Jan 13:23
  Nothing is delayed.
200 brackets as a rush order, at $18.00 each: Wed 13 Jan 11:55
  Alder Pumps' flanges: Wed 13 Jan 10:15 becomes Thu 14 Jan 14:53, THE PROMISE SLIPS
  Cedar Farm's pins: Thu 14 Jan 09:15 becomes Thu 14 Jan 11:08, still on time
