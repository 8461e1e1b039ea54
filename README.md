# shade

Picks rolls of cloth for repeat orders, without letting the color drift from one delivery to the next.
