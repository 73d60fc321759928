module makeroom

go 1.23
