name,amount
RTGS,10.00
SWIFT,25.00
