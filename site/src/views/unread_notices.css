@media print {
  .unread { display: none; }
}
