<?xml version="1.0" ?>
<coverage>
  <sources><source>/home/ci/shop</source></sources>
  <packages><package name="shop"><classes>
    <class filename="cart/sum.py"><lines>
      <line number="1" hits="4"/><line number="2" hits="4"/>
      <line number="4" hits="0"/><line number="5" hits="0"/>
    </lines></class>
    <class filename="tax/rates.py"><lines>
      <line number="1" hits="1"/><line number="2" hits="0"/>
    </lines></class>
  </classes></package></packages>
</coverage>
