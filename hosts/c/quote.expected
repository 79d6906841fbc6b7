200 brackets in their turn, at $14.50 each: Thu 14 Jan 12:35
  Birch Marine's shafts: Tue 12 Jan 23:30 becomes Wed 13 Jan 12:20, still on time
  Cedar Farm's pins: Thu 14 Jan 09:00 becomes Thu 14 Jan 09:20, still on time
  Cedar Farm's pins, first shipment: Wed 13 Jan 09:30 becomes Wed 13 Jan 09:50, still on time
200 brackets as a rush order, at $18.00 each: Wed 13 Jan 10:15
  Alder Pumps' flanges: Tue 12 Jan 18:10 becomes Thu 14 Jan 11:40, THE PROMISE SLIPS
  Cedar Farm's pins: Thu 14 Jan 09:00 becomes Thu 14 Jan 11:10, still on time
  Cedar Farm's pins, first shipment: Wed 13 Jan 09:30 becomes Wed 13 Jan 11:25, still on time
200 brackets wanted by Wed 13 Jan 17:00: we can promise Thu 14 Jan 00:23, and ship 50 in time
  At priority 1, released Tue 12 Jan 07:00, they're ready Wed 13 Jan 22:23
  Alder Pumps' flanges: Tue 12 Jan 18:10 becomes Wed 13 Jan 10:15, still on time
  Birch Marine's shafts: Tue 12 Jan 23:30 becomes Wed 13 Jan 16:45, still on time
  Cedar Farm's pins: Thu 14 Jan 09:00 becomes Thu 14 Jan 11:15, still on time
  Cedar Farm's pins, first shipment: Wed 13 Jan 09:30 becomes Wed 13 Jan 11:25, still on time
Booked.
  The first 50 are promised for Wed 13 Jan 17:00, and ready Wed 13 Jan 10:15
