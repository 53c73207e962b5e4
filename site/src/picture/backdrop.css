.flag-0 { fill: #4cb267 }
.flag-1 { fill: #fffdf6 }
.flag-2 { fill: #4a94d0 }
