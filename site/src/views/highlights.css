.in-rows { fill: #f7dfae }
.in-columns { fill: #cbe1f5 }
.faint { opacity: 0.4 }
.cell { fill: #d9efcf }
.followed { fill: none; stroke: #23703f; stroke-width: 110; scroll-margin: 5rem }

@media print {
  .highlights { display: none }
}
