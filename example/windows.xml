<?xml version="1.0" ?>
<coverage>
  <packages><package name="shop"><classes>
    <class filename="D:\build\shop\cart\sum.py"><lines>
      <line number="1" hits="1"/><line number="2" hits="0"/>
      <line number="4" hits="1"/><line number="5" hits="0"/>
    </lines></class>
    <class filename="util.py"><lines><line number="1" hits="1"/></lines></class>
  </classes></package></packages>
</coverage>
