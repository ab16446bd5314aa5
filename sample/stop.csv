lot,reason
4019,wet bags
4202,customs
