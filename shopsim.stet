// Runs a machine shop forward, to tell when an order could ship and which others it would delay.
