// A 16-bit minicomputer, after two afternoons.
CHAR_BIT = 8
sizeof int = 2
sizeof long = 4
sizeof double = 8
sizeof pointer = 2

struct first { char tag; int count; char flag; long total; };
first.count = 2
first.flag = 4
first.total = 6
sizeof first = 10

struct second { char tag; unsigned mode:3, level:14; char end; };
second.mode = 2 bit 0
second.level = 4 bit 0
sizeof second = 8
