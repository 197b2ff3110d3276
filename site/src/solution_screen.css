.chapter-picker { display: flex; flex-wrap: wrap; gap: .35rem }
.chapter-picker .choice { place-items: center; width: 2.4rem; height: 2.4rem; padding: 0 }
