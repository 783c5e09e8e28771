section { margin-top: 10px }
.earlier { display: grid; grid-template-columns: repeat(auto-fill, minmax(42px, 1fr)); gap: 4px }
p { margin: 0; font-size: 0.8rem }
