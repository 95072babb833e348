README.md
cart/sum.py
cart/util.py
tax/rates.py
tax/util.py
