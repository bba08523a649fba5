# A machine can be booked by at most two people a day.
template book(machine, day, who, hours)
  read taken = count booked[machine, day, *]
  require taken < 2
  write booked[machine, day, who] = hours
end

template usage(machine)
  read hours = sum booked[machine, *, *]
  read longest = max booked[machine, *, *]
  show hours, longest
end
