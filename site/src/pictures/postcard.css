.postcard {
  display: block;
  width: 100%;
  border: 5px solid #fffdf7;
  box-shadow: 0 1px 2px #3b260f40, 0 6px 14px -6px #3b260f70;
  rotate: 1.2deg;
}
