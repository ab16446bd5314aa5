payment,invoice
P2,A107
P5,A109
P6,A110
