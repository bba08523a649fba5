# A small bank. Each of these is right when it runs alone.

# Either account may go below zero, as long as the two together don't.
template withdraw_checking(customer, amount)
  read checking = checking[customer]
  read savings = savings[customer]
  require amount > 0 and checking + savings >= amount
  write checking[customer] = checking - amount
end

template withdraw_savings(customer, amount)
  read checking = checking[customer]
  read savings = savings[customer]
  require amount > 0 and checking + savings >= amount
  write savings[customer] = savings - amount
end

template deposit(customer, amount)
  read checking = checking[customer]
  require amount > 0
  write checking[customer] = checking + amount
end

template statement(customer)
  read checking = checking[customer]
  read savings = savings[customer]
  show customer, checking + savings
end
