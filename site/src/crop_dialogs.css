.crop-dialog { width: 34rem }
.remove { margin-inline-end: auto }
.spoil-warning { display: grid; gap: .3rem }
.spoil-warning label { margin-top: .3rem; font-weight: 600 }
