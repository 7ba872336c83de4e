module threaddump

go 1.22
