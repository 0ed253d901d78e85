module restate

go 1.22
