Sold lots
Lot  Garden     Grade  Sacks  $/kg      Cost  Buyer         Instruction
101  Kangaita   PF1       40  2.96  8,051.20  Baraka Teas   baraka-1
102  Gitugi     PF1       40  2.74  7,452.80  Nile Packers  nile-1
103  Milima     PF1       40  2.45  6,664.00  Baraka Teas   baraka-1
104  Kapchorua  BP1       60  2.26  8,136.00  Nile Packers  nile-2
104  Kapchorua  BP1       40  2.26  5,424.00  Pwani Blends  pwani-1
106  Milima     PD        20  2.30  3,450.00  Pwani Blends  pwani-2
107  Kangaita   PD        40  2.30  6,900.00  Pwani Blends  pwani-2

Unsold lots
Lot  Garden  Grade  Sacks  Reserve  Best bid
105  Gitugi  PD        20     2.90      2.75

Unfilled instructions
Instruction  Buyer         Wanted  Bought  Budget left
nile-2       Nile Packers      80      60     3,864.00
baraka-2     Baraka Teas      100       0    14,000.00
