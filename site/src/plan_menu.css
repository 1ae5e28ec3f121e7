.plan-menu { min-width: 0; max-width: 100%; flex-shrink: 1 }
.plan-menu span { overflow: hidden; text-overflow: ellipsis; white-space: nowrap }
