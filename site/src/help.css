.help { width: min(42rem, 100% - 16px); max-width: none; }
ol { display: grid; gap: 6px; margin: 12px 0; padding-left: 1.3em; }
li { margin: 0; }

.kinds {
  display: grid;
  grid-template-columns: repeat(auto-fit, minmax(10rem, 1fr));
  gap: 14px;
  margin: 0 0 12px;
  padding: 0;
  font-size: 13px;
  line-height: 1.35;
  text-align: center;
}

.kinds li { display: grid; align-content: start; justify-items: center; }
.kinds svg { width: 52px; }
.kinds b { font-size: 15px; }
