li, p, label { overflow-wrap: anywhere }
p:focus { outline: none }
