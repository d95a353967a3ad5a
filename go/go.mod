module typhoon

go 1.24
