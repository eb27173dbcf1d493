.footprint { fill: #3a200a26 }
.coat-fur { stroke: light-dark(#8b8280, #9793a3) }
.coat-pale { stroke: light-dark(#f3e9dd, #d9d4d8) }
.coat-dark { stroke: #38302f }
.coat-blanket { stroke: light-dark(#c2432f, #ad4a42) }
.coat-leather { stroke: #5c3a1c }
