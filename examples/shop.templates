template set_price(item, p)
  read vat = config["vat"]
  write price[item] = p + p * vat / 100
end
template set_vat(v)
  write config["vat"] = v
end
template sell(item, n, id)
  read p = price[item]
  read s = stock[item]
  read vat = config["vat"]
  require s >= n
  write stock[item] = s - n
  write sale[id] = p * n
end
template restock(item, n)
  read s = stock[item]
  write stock[item] = s + n when n > 0
end
template report(item)
  read p = price[item]
  read s = stock[item]
  show p * s
end
