module restate

go 1.21
