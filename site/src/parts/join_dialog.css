label { width: auto }
.titles, small { display: block; font-weight: normal }
