@media print {
  .unsaved { display: none; }
}
